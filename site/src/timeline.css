.timeline { display: grid; grid-column: 1 / -1; grid-template-columns: auto 1fr 2rem; align-items: center; gap: 0.6rem }
.timeline label { margin: 0; color: var(--dim); font-weight: 400 }
.timeline b { text-align: end; font-variant-numeric: tabular-nums }

/* A finger that wanders as it drags mustn't scroll the map away. */
.timeline input { width: 100%; min-width: 0; height: 2rem; margin: 0; touch-action: none }
