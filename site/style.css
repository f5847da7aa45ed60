@import "stet/look";

@palette { color: #e9b949; gray: cool }

:root {
  --font-heading: "Iowan Old Style", "Palatino Linotype", Palatino, Georgia, "Liberation Serif", serif;
  --night: #08151f;
  --raised: #11232f;
  --line: #243947;
  --paper: #f4efe0;
  --dim: #9db0ba;
  --aqua: #7fe3ff;
  --gold: #ffd166;
  --alarm: #ff7a66;
  --panel-width: 22rem;
}

body { margin: 0; background: var(--night) }

main {
  display: grid;
  grid-template-columns: auto var(--panel-width);
  justify-content: center;
  height: 100dvh;
  color: var(--paper);
  background: var(--night);
}

.parts { display: contents }

h1, h2 { margin: 0; font-family: var(--font-heading); font-weight: 500; letter-spacing: 0 }
dialog { width: 42rem; max-width: calc(100vw - 2rem); background: var(--raised) }
button.primary { color: var(--night); background: var(--gold); font-weight: 650 }

/* The map is as large as fits, and keeps the chart's shape. */
.stage { align-self: center; width: min(100vw - var(--panel-width), 120dvh) }
.frame { position: relative; aspect-ratio: 6 / 5; overflow: hidden; container-type: inline-size }
.map { display: block; width: 100%; height: 100%; touch-action: manipulation; user-select: none }
.on-playing .map { cursor: pointer }

/* A finger that slides as it forks mustn't scroll the map away while the clock runs. */
.on-playing .map, .on-playing #fork { touch-action: none }

.panel {
  display: flex;
  flex-direction: column;
  gap: 1.15rem;
  padding: 1.4rem 1.5rem;
  overflow-y: auto;
}

/* The panel goes below the map in a tall window, and in one where it would leave the map less than
   two thirds of the height. These widths are the panel's two. */
@media (max-aspect-ratio: 1 / 1),
  (width < calc(19rem + 200vh / 3)),
  (height > 480px) and (width < calc(22rem + 200vh / 3)) {
  main { display: block; height: auto; min-height: 100dvh }
  .stage { width: min(100%, 72dvh); margin-inline: auto }
  .panel { max-width: 40rem; margin-inline: auto; padding: 0.9rem 1rem 1.5rem; gap: 0.9rem }
}

/* On a phone that's on its side, the map gets more of the room. */
@media (max-height: 480px) {
  :root { --panel-width: 19rem }
  .panel { padding: 0.6rem 0.9rem; gap: 0.7rem }
}
