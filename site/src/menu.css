h1 { font-size: 2.15rem; line-height: 1.1 }
hgroup p { margin: 0.7rem 0 0; color: var(--dim); font-size: 0.98rem }

.begin { display: grid; gap: 0.5rem }
.begin button { min-height: 3.1rem; height: auto; border-radius: 0.6rem; font-size: 1.05rem; white-space: normal; text-wrap: balance }

.coasts { display: grid; flex: 1; align-content: start; gap: 0.15rem; margin: 0; padding: 0; list-style: none }
.coasts li { margin: 0; border-radius: 0.6rem }
.coasts li:hover, .chosen { background: var(--raised) }
.chosen { box-shadow: inset 0 0 0 1px var(--line) }
.coasts p { margin: -0.3rem 0 0; padding: 0 0.85rem 0.7rem; color: var(--dim); font-size: 0.85rem }

.see-best { margin: 0 0.85rem 0.7rem }

.coasts .plain {
  display: flex;
  align-items: baseline;
  gap: 0.7rem;
  width: 100%;
  padding: 0.6rem 0.85rem;
  border-radius: 0.6rem;
  background: none;
  text-align: start;
  cursor: pointer;
}

.coasts b { flex: 1; font: 500 1.12rem var(--font-heading) }
.best { color: var(--dim) }
.stars { color: #3a5160; letter-spacing: 0.12em }
.lit { color: var(--gold) }
.hollow { display: none }

/* A high-contrast theme has one color for all the stars, so their shapes have to differ. */
@media (forced-colors: active) {
  .chosen .plain { background: Highlight }
  .coasts p { margin-top: 0.2rem }
  .best, .stars, .lit { color: inherit }
  .unlit { display: none }
  .hollow { display: inline }
}
