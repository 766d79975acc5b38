@import "stet/look";

@palette { color: #e0a458; gray: warm }

:root { --font-sans: "Iowan Old Style", Palatino, Georgia, serif; --font-heading: var(--font-sans); }

html, body { margin: 0; height: 100%; overflow: hidden; background: #21140f; }
canvas { position: fixed; inset: 0; width: 100%; height: 100%; touch-action: none; }
.no-gpu { position: fixed; top: 40%; left: 50%; translate: -50%; }

main { font-family: var(--font-sans); color: #f8e8cf; }
dialog h2:focus-visible { outline: none; }

/* The panels lie over the soil, and let the pointer through to it between their buttons. */
.ledges, .almanac { position: fixed; bottom: 1.25rem; pointer-events: none; text-shadow: 0 1px 3px #000, 0 0 12px #000a; }
.ledges::before, .almanac::before { content: ""; position: absolute; inset: -0.8rem -1.5rem -2rem; z-index: -1; background: #0c0e0e88; filter: blur(22px); }
.ledges button, .almanac button { pointer-events: auto; }
.ledges p, .almanac p { margin: 0; color: #e6cfac; }
h1, .almanac h2 { margin: 0; font-weight: 400; }

.ledges { left: 1.5rem; }
.ledges h1 { font-size: 1.45rem; }
.ledges ul { margin: 0.6rem 0 0 -0.6rem; padding: 0; list-style: none; }
.ledges li { margin: 0; }
.ledges button { display: flex; align-items: baseline; gap: 0.55rem; padding: 0.15rem 0.6rem; border-radius: 1rem; font-size: 1rem; text-shadow: inherit; }
.ledges button::before { content: ""; width: 0.7em; height: 0.7em; border-radius: 50%; background: linear-gradient(#e0a458 50%, var(--lower-half, transparent) 50%); }
.ledges button:has(b)::before { --lower-half: #4fb894; }
.ledges button.whole::before { box-shadow: 0 0 10px 2px #ffd27a; }
.ledges button:hover, .ledges button[aria-pressed="true"] { background: #e0a45840; }
.ledges b { font-weight: 400; }
.ledges .whole b { color: #ffd27a; }
.ledges i, .ledges small { color: #d9c09c; }

.almanac { right: 1.5rem; display: grid; justify-items: end; gap: 0.45rem; font-variant-numeric: lining-nums tabular-nums; }
.almanac h2 { font-size: 2.2rem; line-height: 1; }
.past { display: flex; flex-wrap: wrap; align-items: center; justify-content: end; gap: 0.2rem 0.6rem; color: #ffd27a; }
.past span { font-style: italic; }
.past button { border: 1px solid #e0a458; background: #33261ee0; color: inherit; }
.almanac .row { --gap: 0.4rem; }
.almanac .row button, .almanac .segmented { background: #33261ee0; }
.almanac button[aria-pressed="true"], .almanac .row button[aria-pressed="true"] { background: #e0a458; color: #21140f; }

.zoom { position: fixed; top: 0; right: 0; width: 9rem; height: 3.2rem; pointer-events: none; opacity: 0.75; }
.zoom button { pointer-events: auto; }

/* Toasts serve as the picture's captions. Their list lies above everything, and can't be seen, so it takes no touch. */
.toasts { --toasts-inset: 0.75rem 0 auto 0; margin-inline: auto; width: max-content; max-width: calc(100vw - 16rem); pointer-events: none; }
.toast { border: none; background: #1c1310c8; color: #ffe9c2; font-size: 1.15rem; font-style: italic; pointer-events: auto; }
main:has(dialog) .toast { visibility: hidden; } /* They would lie over its words. */

/* A small window has smaller words, and only the latest caption, to leave room for the carvings. */
@media (max-width: 760px), (max-height: 520px) {
  .ledges p, .ledges small, .toast:not(:first-child) { display: none; }
  :root:has(.toast) { --captions: full; } /* captions.stet reads this, and leaves out the welcome. */
  .ledges h1 { max-width: 9rem; font-size: 1rem; }
  .ledges button { padding-block: 0; font-size: 0.85rem; }
  .almanac { right: 0.75rem; max-width: 40vw; text-align: end; }
  .almanac .row { justify-content: end; }
  .almanac button:not(.icon) { padding-inline: 0.4rem; font-size: 0.85rem; }
  .almanac button:not(.icon) svg { display: none; }
  .toast { font-size: 1rem; }
  .past { position: fixed; inset: 0.2rem 0 auto; width: max-content; margin-inline: auto; padding-left: 0.7rem; border-radius: var(--radius); background: #1c1310c8; pointer-events: auto; }
  main:has(.past) .toasts { margin-top: 2rem; }
}

/* On its side, a phone has no height to spare, so the buttons have to fit on one line. */
@media (min-width: 560px) and (max-height: 520px) {
  .almanac { max-width: 44vw; }
  .almanac h2 { font-size: 1.6rem; }
  .almanac .row { --gap: 0.2rem; }
}

/* An upright phone has no room beside the well, so its panels are stacked below it. */
@media (max-width: 640px) and (max-aspect-ratio: 4 / 5) {
  main { display: flex; flex-direction: column; justify-content: end; box-sizing: border-box; position: fixed; inset: 0; padding: 0.6rem 0.75rem; }
  canvas { z-index: -2; } /* The panels' shade lies between it and them. */
  .ledges, .almanac { position: relative; inset: auto; }
  .ledges h1 { position: fixed; top: 0.9rem; max-width: calc(100vw - 8.5rem); font-size: 1.1rem; }
  .ledges ul { display: flex; flex-wrap: wrap; justify-content: center; margin: 0; }
  .ledges button { gap: 0.25rem; padding: 0.2rem 0.4rem; }
  .almanac { max-width: none; grid-template-columns: auto 1fr; align-items: baseline; gap: 0.3rem; }
  .almanac h2 { font-size: 1.3rem; }
  .almanac p { font-size: 0.9rem; }
  .almanac > div { grid-column: 1 / -1; justify-self: center; }
  .almanac button:not(.icon) { padding-inline: 0.75rem; font-size: 1rem; }
  .toasts { --toasts-inset: 3.2rem 0 auto 0; max-width: calc(100vw - 1.5rem); }
  .past { top: 3.6rem; }
  main:has(.past) .toasts { margin-top: 3.5rem; }
}

@media (max-width: 359px) {
  .almanac button:not(.icon) { padding-inline: 0.5rem; font-size: 0.9rem; }
}
