.moves { display: grid; grid-template-columns: 1fr 3.8rem; gap: 0.5rem }
.moves button { height: 4.4rem; touch-action: manipulation; user-select: none }

.fork {
  --strip: 0.6rem;
  position: relative;
  display: grid;
  grid-template-columns: 2.9rem 1fr 2.9rem;
  align-items: center;
  padding: 0 0 var(--strip);
  overflow: hidden;
  border: 1px solid var(--line);
  border-radius: 0.6rem;
  color: var(--dim);
  background: var(--raised);
  text-align: center;
  cursor: pointer;
}

.fork.ready { border-color: var(--gold); color: var(--paper) }
.fork.risky { border-color: var(--alarm) }
.fork.risky small { color: #ffb4a8; font-weight: 650 }

/* The sweep runs in a strip along the bottom, clear of the words. */
.sweep { position: absolute; inset: auto auto 0 0; height: var(--strip); background: var(--aqua) }
.ready .sweep { border-right: 3px solid white }
.fork.ready { background: linear-gradient(to top, var(--gold) var(--strip), #3a3520 0) }

/* While paused it mustn't look ready, but its numbers still have to be read. */
.fork:disabled { border-color: var(--line); color: var(--dim); background: none; opacity: 1; cursor: not-allowed }
.fork:disabled .sweep { border-color: var(--dim); background: var(--line) }
.fork:disabled .share { color: var(--dim) }

@media (forced-colors: active) {
  .sweep { background: Highlight }
  .fork:disabled .sweep { background: GrayText }
}

.share { font-size: 1.5rem; font-variant-numeric: tabular-nums }
.left { color: var(--aqua) }
.right { color: var(--gold) }
.verb { font-size: 1.15rem; font-weight: 650; line-height: 1.25; white-space: nowrap }
.verb small { display: flex; justify-content: center; color: inherit; font-size: 0.72rem; font-weight: 400 }

.pass { flex-direction: column; gap: 0.2rem; padding: 0; border-radius: 0.6rem; font-size: 0.8rem }

.breaks { display: grid; gap: 0.4rem }
.breaks header { display: flex; align-items: center }
.breaks h2 { font-size: 1.3rem; line-height: 1 }
.breaks header button { margin-left: auto; touch-action: manipulation }
.pause-menu { display: grid; grid-template-columns: 1fr 1fr; gap: 0.5rem }
.pause-menu small { color: var(--alarm) }
.pause-menu .alone, .pause-menu small { grid-column: 1 / -1 }

.toolbar { display: flex; align-items: center; gap: 0.1rem }
.toolbar .segmented { margin-right: auto }

.hint {
  position: absolute;
  inset: 3% 0.6rem auto;
  width: fit-content;
  max-width: 28rem;
  margin: 0 auto;
  padding: 0.5em 1.1em;
  border-radius: 0.6rem;
  background: rgb(5 18 28 / 0.72);
  font-size: clamp(0.72rem, 1.3vw, 0.98rem);
  text-align: center;
  pointer-events: none;
}

.hint b { display: block }

/* On the smallest maps, the whole hint would reach the needle. */
@container (width < 200px) {
  .hint span { display: none }
}
