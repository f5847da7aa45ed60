/* The portrait is scanned in from the top, over the live map. */
.portrait { position: absolute; inset: 0; clip-path: inset(0 0 100% 0) }
.developed { clip-path: inset(0); transition: clip-path 1.6s ease-in-out }
.away { visibility: hidden }
canvas { display: block; width: 100%; height: auto }

@media (prefers-reduced-motion: reduce) {
  .developed { transition: none }
}

.passing {
  position: absolute;
  top: 1rem;
  left: 50%;
  margin: 0;
  padding: 0.4rem 1rem;
  border-radius: 1rem;
  background: rgb(5 18 28 / 0.8);
  white-space: nowrap;
  translate: -50%;
}

h2 { font-size: 2.15rem; line-height: 1.1; outline: none }
hgroup p { margin: 0.6rem 0 0; color: var(--dim) }

.past { display: grid; grid-template-columns: repeat(2, minmax(0, 1fr)); gap: 0.5rem }
.past :global(button) { padding-inline: 0 }

.picture, .onward { display: grid; gap: 0.5rem; padding-top: 1.1rem; border-top: 1px solid var(--line) }
.picture .segmented { display: flex; width: auto }
.picture .segmented button { flex: 1 }
.onward { flex: 1; grid-template-columns: 1fr 1fr; align-content: start }
.onward .primary { grid-column: 1 / -1; height: 2.9rem }
