h2 { font-size: 1.7rem; outline: none }
.rules { display: grid; grid-template-columns: 4rem 1fr; gap: 0.8rem 0.4rem; margin: 1rem 0 }
.rules dt { color: var(--gold); font-size: inherit; font-weight: 650 }
.rules dd { margin: 0 }
button { width: 100%; margin-top: 1rem }
