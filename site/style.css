@import "stet/look";

@palette { color: #f59ab3 }

:root {
  --cream: #fff6e6;
  --pink: #f9aec2;
  --mint: #9be8cf;
  --night: #082221;
  --radius: 14px;
  --font-heading: "Iowan Old Style", Georgia, "DejaVu Serif", serif;
}

/* Every touch on the pond is a press, so a zoom couldn't be undone there. No touch starts one. */
html { touch-action: none }
body { background: var(--night) }

main {
  position: fixed;
  inset: 0;
  color: var(--cream);
  -webkit-user-select: none;
  user-select: none;
}

canvas {
  position: absolute;
  inset: 0;
  width: 100%;
  height: 100%;
  cursor: crosshair;
  outline: none;
}

/* The words float over the canvas, and let the pointer through to it. picture/camera.stet keeps
   the pond clear of them, in each of the layouts below. */
main > header {
  position: absolute;
  inset: 0 0 auto;
  display: grid;
  grid-template-columns: 1fr auto 1fr;
  align-items: start;
  gap: 6px 12px;
  padding: 10px 18px 30px;
  background: linear-gradient(rgb(6 28 28 / 0.75), transparent);
  text-shadow: 0 1px 4px var(--night), 0 0 10px var(--night);
  pointer-events: none;
}

h1 {
  margin: 0;
  font-size: clamp(1rem, 2vw, 1.5rem);
  font-style: italic;
  line-height: 1.25;
}

h1 small {
  display: block;
  color: var(--pink);
  font: 600 0.85rem var(--font-sans);
  letter-spacing: 0.02em;
}

.score {
  display: flex;
  gap: 22px;
  margin: 0;
  padding: 5px 26px;
  border-radius: 99px;
  background: var(--night);
  text-align: center;
  white-space: nowrap;
}

.score dt {
  color: var(--mint);
  font-size: 0.65rem;
  letter-spacing: 0.1em;
  text-transform: uppercase;
}

.score dd {
  display: grid;
  place-items: center;
  min-width: 4.2rem;
  height: 1.6rem;
  margin: 0;
  font-size: 1.2rem;
  font-weight: 700;
  font-variant-numeric: tabular-nums;
  line-height: 1;
}

.score progress { width: 4.2rem; height: 9px; color: var(--mint) }
.score .low progress { color: #ff6b7f }
.score progress::-webkit-progress-bar { height: 100% }
.score progress::-webkit-progress-value { background: currentColor }
.score progress::-moz-progress-bar { background: currentColor }

/* Forced colors would paint over the fill and the track, which are both backgrounds. */
@media (forced-colors: active) {
  .score progress, .score .low progress { forced-color-adjust: none; color: CanvasText; background: Canvas; outline: 1px solid; outline-offset: 1px }
  .score progress::-webkit-progress-bar { background: Canvas }
}

.tools {
  grid-column: -2;
  grid-row: 1;
  justify-self: end;
  display: flex;
  gap: 6px;
  pointer-events: auto;
}

.tools button {
  width: 40px;
  height: 40px;
  min-height: 0; /* On a touch screen, Stet's look would stretch it into an oval. */
  border: 1px solid rgb(155 232 207 / 0.35);
  border-radius: 50%;
  background: var(--night);
  color: var(--cream);
}

.tools button:hover { border-color: var(--mint) }

.advice {
  position: absolute;
  inset: auto 12px 12px;
  width: fit-content;
  margin: 0 auto;
  padding: 7px 20px;
  border-radius: 20px;
  background: var(--night);
  font-size: 1.05rem;
  text-align: center;
  text-wrap: balance;
  pointer-events: none;
}

.placard {
  position: absolute;
  inset: auto max(18px, 50vw - 76vh) 68px auto;
  display: grid;
  gap: 10px;
  width: min(22.5rem, 100vw - 24px);
  padding: 18px 22px;
  border: 2px solid var(--pink);
  border-radius: 22px;
  background: var(--night);
  box-shadow: 0 10px 30px rgb(0 20 20 / 0.45);
}

/* picture/camera.stet keeps the last close-up clear of this. */
.victory { inset: auto 0 12px; margin-inline: auto; width: min(30rem, 100vw - 24px); justify-items: center; text-align: center }
.placard > * { margin: 0 }
h2 { color: var(--pink); font: italic 700 1.4rem/1.25 var(--font-heading) }
kbd { border-radius: 5px; color: var(--cream) }
.placard p { font-size: 1.08em }

.ponds { width: min(52rem, 100vw - 24px); max-width: none; border: 2px solid var(--pink); background: var(--night); touch-action: pan-y }
.choices { display: grid; grid-template-columns: repeat(auto-fit, minmax(8rem, 1fr)); gap: 8px }

.choices button {
  display: grid;
  gap: 2px;
  padding: 12px;
  border-radius: 16px;
  color: var(--cream);
  text-align: center;
}

.choices button:is(:hover, [aria-current="true"]) { background: #16423f }
.choices svg { width: 100%; height: auto; margin-bottom: 6px }
.best { color: var(--mint) }

@media (width < 640px) {
  h2 { font-size: 1.15rem }
  main > header { grid-template-columns: 1fr auto; padding-inline: 12px }
  h1 { font-size: min(1rem, 4vw) }
  .tools { gap: 4px }
  .tools button { width: 36px; height: 36px }
  .score { grid-column: 1 / -1; justify-self: center; padding-block: 2px }
  .score dd { height: 1.3rem; font-size: 1rem }
  .advice { font-size: 0.9rem }
}

/* The lesson doesn't use the water past the red circle, so that's where the welcome goes. */
@media (width < 960px) or (height < 640px) or (aspect-ratio < 1) {
  .placard { gap: 4px; padding: 7px 12px; border-radius: 16px; font-size: clamp(0.8rem, 1.7vh, 1rem); line-height: 1.2 }
  .placard h2 { font-size: 1.25em }
  .placard p, .placard small { font-size: 1em }
  .placard .row { margin-top: 3px }
  .welcome { right: max(18px, 50vw - 480px); bottom: 78px; width: min(22.5rem, 42vw - 18px) }
  @media (height < 800px) { .welcome small { display: none } }
  @media (480px <= height < 553px) { .welcome h2 { display: none } }
}

/* This is when the pond is turned, and the circle is near the bottom. */
@media (aspect-ratio < 1) {
  .welcome {
    inset: auto 12px 78px;
    grid-template-columns: 1fr auto;
    gap: 2px 12px;
    width: min(34rem, 100vw - 24px);
    margin-inline: auto;
  }

  .welcome .row { display: contents }
  .welcome button { grid-area: 1 / 2 / 3; align-self: center }
}

/* A phone on its side has room beside the pond, and none above it. */
@media (height < 480px) and (orientation: landscape) {
  main > header { padding-inline: 12px; background: none }
  .score { position: absolute; top: 70px; left: 12px; grid-column: auto; flex-direction: column; gap: 4px; padding: 10px; border-radius: 16px }
  .tools { display: grid; grid-template-columns: auto auto }
  .welcome { right: 12px; bottom: 34px; width: min(100vw / 6 + 52px, 22.5rem) }
  .victory { inset: auto 12px 8px auto; width: 14.5rem }
  h2 { font-size: 1.1rem }
  .advice { bottom: 3px; padding-block: 2px; font-size: 0.8rem }
}
