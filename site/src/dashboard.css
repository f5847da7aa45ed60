.calendar { display: grid; grid-template-columns: 1fr auto auto; align-items: center; gap: 0.3rem 0.4rem }
.calendar h2 { font-size: 1.5rem; line-height: 1.1 }
.calendar p { min-width: 6.2rem; margin: 0; text-align: end; color: var(--dim); font-variant-numeric: tabular-nums }
.calendar b { color: var(--paper) }
.calendar progress { grid-column: 1 / -1; width: 100%; height: 4px }

ul, ol { margin: 0; padding: 0; list-style: none }
li { margin: 0 }

.goals { display: grid; gap: 0.8rem }
.goals li { display: grid; grid-template-columns: 1.7rem 1fr auto; align-items: center }
.goals b { font-variant-numeric: tabular-nums }
.goals small { grid-column: 2 / -1; color: var(--dim) }
.star { display: flex; color: #617985 }
.won .star { color: var(--gold) }
.won .star :global(svg) { fill: currentColor }
.island { margin-right: 0.35em; white-space: nowrap }
.reached { color: var(--gold) }
.reached::before { content: "✓ " }
.trouble { color: var(--alarm); font-weight: 650 }

.water h3 { margin: 0 0 0.4rem; color: var(--dim); font: 400 0.82rem var(--font-sans); letter-spacing: 0 }
.water ol { display: flex; height: 1.8rem; overflow: hidden; border-radius: 0.35rem }

.water li {
  display: grid;
  flex: none;
  place-content: center;
  box-shadow: inset -1px 0 var(--night);
  color: var(--night);
  background: #97875f;
  font-size: 0.72rem;
  font-weight: 650;
}

.water .deep { background: #e3d3a4 }
.water [aria-current="true"] { background: var(--aqua) }

.logbook { display: grid; flex: 1; align-content: start; gap: 0.45rem; min-height: 5rem; overflow: hidden; font-size: 0.85rem }
.logbook li { display: grid; grid-template-columns: 3.6rem 1fr; align-items: baseline }
.logbook li + li, .logbook small { color: var(--dim) }

/* A high-contrast theme would leave out the bars' fills and shadows. */
@media (forced-colors: active) {
  .calendar progress::-webkit-progress-value { background: Highlight }
  .water ol { border: 1px solid CanvasText; forced-color-adjust: none }
  .water li, .water .deep { box-shadow: inset -1px 0 CanvasText; color: CanvasText; background: Canvas }
  .water li[aria-current="true"] { color: HighlightText; background: Highlight }
}
