@import "stet/look";
@palette { color: #f0b04a; gray: warm }

:root {
  --font-sans: "Iowan Old Style", "Palatino Linotype", Palatino, Georgia, serif;
  --font-heading: var(--font-sans);
  --earth: #24170f;
  --linen: #eee3cc;
  --faded: #b9a382;
}

html, body { margin: 0; height: 100%; overflow: hidden; background: var(--earth); }
main { display: grid; grid-template: minmax(0, 1fr) auto / minmax(0, 1fr); height: 100dvh; color: var(--linen); background: var(--earth); }

.stage { position: relative; background: var(--linen); }
canvas { position: absolute; inset: 0; width: 100%; height: 100%; touch-action: none; cursor: crosshair; }

hgroup { position: absolute; inset: 16% 1rem auto; text-align: center; pointer-events: none; transition: opacity 1s, visibility 1s; }
hgroup.gone { opacity: 0; visibility: hidden; }
hgroup h1, hgroup p { color: #5d4630; }
h1 { font-size: clamp(2rem, 7vw, 5.5rem); font-style: italic; font-weight: 400; }

.controls { display: grid; grid-template-columns: minmax(0, 1fr) auto; align-items: center; gap: 0.1rem 1.5rem; padding: 0.3rem max(1rem, 50vw - 36rem) 0.6rem; }
.controls p { margin: 0; }
/* The caption's height is fixed, so that a long one doesn't move the picture under the pointer. */
.caption { height: 2.9rem; align-content: center; font-size: 1.25rem; font-style: italic; line-height: 1.1; }
.tally { color: var(--faded); font-variant-numeric: tabular-nums; line-height: 1.2; text-align: right; }
.tally small { display: block; color: inherit; }

.buttons { display: flex; flex-wrap: wrap; align-items: center; justify-content: center; gap: 0.4rem; }
.seed { display: contents; }
.buttons input, .buttons .flip { color: var(--linen); background: transparent; border-color: #7a6248; }
/* It's always wide enough for the longest seed, so that a new one doesn't move the buttons under a click. */
.buttons input { box-sizing: content-box; width: 11ch; min-height: 0; padding: 0.2rem 0.3rem; text-align: center; }
.buttons .flip { min-width: 8rem; padding-inline: 0.25rem; }
.buttons [aria-pressed="true"] { color: var(--earth); background: var(--linen); }

.timeline { position: relative; height: 2.6rem; }
.timeline input { position: absolute; inset: 0 -0.5rem auto; width: calc(100% + 1rem); max-width: none; height: 1.5rem; margin: 0; }
.mark { position: absolute; bottom: 0; height: 1.1rem; padding-left: 0.3rem; border-left: 1px solid; color: var(--faded); font-size: 0.8rem; line-height: 1.1rem; white-space: nowrap; }
.mark.ink { padding: 0; border: 0; border-radius: 2px; color: var(--earth); background: var(--faded); text-align: center; }

@media (max-width: 62rem) {
  .caption { font-size: 1rem; }
  .mark:not(.ink) { font-size: 0; }
}

@media (max-width: 50rem) {
  .caption { height: 3.5rem; }
}

@media (hover: none), (max-width: 44rem) {
  .tally .keys { display: none; }
}

@media (max-width: 44rem) {
  .controls { grid-template-columns: minmax(0, 1fr); gap: 0.4rem; }
  .caption, .tally { text-align: center; }
  .buttons .flip { min-width: 7rem; }
}

/* A small phone on its side has no height for a stack, so this has two rows and no hint. */
@media (35rem <= width <= 44rem) and (max-height: 34rem) {
  .controls { grid-template-columns: minmax(0, 1fr) auto 8rem; gap: 0.1rem 0.75rem; }
  .caption, .buttons { grid-column: span 2; }
  .caption { text-align: left; }
  .tally { text-align: right; white-space: nowrap; }
  .tally small { display: none; }
}

/* This keeps the buttons and the seed to one row on most phones. */
@media (max-width: 26rem) {
  .buttons { justify-content: space-evenly; column-gap: 0; margin-inline: -0.5rem; }
  .buttons .flip { min-width: 6.5rem; }
}
