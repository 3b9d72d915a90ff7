@import "stet/look";

@palette { color: #ff4fa8 }

:root {
  --pink: #ff66b5;
  --green: #5dffb0;
  --gold: #ffd36b;
}

html, body { height: 100%; margin: 0; overflow: hidden; background: #0a0820; }

main { position: fixed; inset: 0; user-select: none; -webkit-user-select: none; }

canvas { display: block; width: 100%; height: 100%; touch-action: none; }
canvas.can-pinch { cursor: grab; }
canvas.can-reel { cursor: pointer; }
canvas.pinching { cursor: grabbing; }

/* Words that lie over the picture let the pointer through to it. */

.banner {
  position: absolute;
  inset: 7vh 1rem auto;
  text-align: center;
  pointer-events: none;
  transition: opacity 0.8s, visibility 0.8s;
}
.banner.away { opacity: 0; visibility: hidden; }
.banner h1, .finale {
  margin: 0;
  font-size: clamp(1.5rem, min(9vw, 7vh), 4.5rem);
  font-weight: 700;
  font-style: italic;
  line-height: 1.1;
  color: #fff3fb;
  text-shadow: 0 0 0.08em #ff8ccb, 0 0 0.35em var(--pink), 0 0 1em var(--pink);
}
.banner p { margin: 0.7em 0 0; font-size: clamp(0.85rem, 2.2vh, 1.3rem); color: #cdbff5; }

.finale { color: #47155c; text-shadow: 0 0 0.15em #fff2c8, 0 0 0.6em #fff2c8; animation: dawn 2s; }
@keyframes dawn { from { opacity: 0; } }

dialog.help { background: #1b1040; border-color: rgb(190 160 255 / 0.3); }
dialog.help h2 { outline: none; }
dialog.help p { color: #e6dcff; }

.dashboard {
  position: absolute;
  inset: auto 0.5rem max(0.75rem, env(safe-area-inset-bottom));
  display: grid;
  grid-template-columns: 100%;
  justify-items: center;
  gap: 0.5rem;
  pointer-events: none;
}
.notices { display: flex; flex-wrap: wrap-reverse; justify-content: center; gap: 0.2rem 0.4rem; }
.notices p, .panel { background: rgb(16 9 38 / 0.82); border-radius: 1.1rem; }
.notices p { margin: 0; padding: 0.35rem 1.1rem; font-size: 1.1rem; text-align: center; text-wrap: balance; color: #fff3d1; }
.above strong { color: var(--pink); font-variant-numeric: tabular-nums; }
.above.ready strong { color: var(--green); }
.panel {
  display: flex;
  flex-wrap: wrap;
  justify-content: space-between;
  align-items: center;
  gap: 0.6rem 1rem;
  width: 59rem;
  max-width: 100%;
  padding: 0.6rem 0.75rem 0.6rem 1.25rem;
  border: 1px solid rgb(190 160 255 / 0.22);
  font-size: 0.85rem;
  font-variant-numeric: tabular-nums;
  pointer-events: auto;
}
.panel dl, .panel dd, .panel dt { margin: 0; }
.panel dt { color: #b9aae0; font-weight: 400; }
.panel dd { text-align: right; color: white; }
.controls { display: flex; }
.ledger { display: grid; grid-template-columns: auto 3.7rem; gap: 0 0.4rem; }

.outlook { display: flex; align-items: center; gap: 0.6em; width: 100%; line-height: 1.2; }
.outlook dl { display: flex; flex: 1; gap: 0.3em; }
.morning { color: var(--gold); white-space: nowrap; }
.layer { display: flex; flex: auto; align-items: center; justify-content: center; column-gap: 0.5em; padding: 0.2em 0.4em; border-radius: 0.5rem; background: #251a47; }
.layer dt { white-space: nowrap; }
.layer dt, .layer dd { font-size: inherit; text-align: center; }
.layer dd { text-wrap: balance; }
.layer[aria-current="true"] { background: var(--gold); }
.layer[aria-current="true"] > * { color: #251040; }

.gauges { display: flex; gap: 1.5rem; }
.gauge { --tone: var(--pink); display: grid; grid-template-columns: auto 1fr; gap: 0.35rem; width: 8.5rem; }
.gauge.ready { --tone: var(--green); }
.gauge.height { --tone: var(--gold); }
.gauge .reading, .gauge .altitude { font-weight: 700; color: var(--tone); }
.forecast .reading::before { content: "→ "; }
.track { position: relative; grid-column: span 2; height: 0.5rem; border-radius: 1rem; background: #32245a; }
.track > div { position: absolute; height: 100%; border-radius: 1rem; }
.filled, .marble { background: var(--tone); box-shadow: 0 0 0.6rem var(--tone); transition: width 0.25s, left 0.25s; }
.level-zone { left: 50%; translate: -50%; outline: 1.5px solid var(--green); outline-offset: 3px; }
.marble { width: 0.5rem; translate: -50%; scale: 1.3; }

@media (max-width: 900px) {
  .notices p { font-size: 1rem; }
  .panel { column-gap: 0; width: min(100%, 28rem); padding-inline: 1rem; }
  .gauges, .gauge { width: 100%; }
  .gauges { gap: 0.8rem; }
  .outlook { font-size: 0.75rem; }
  .layer { flex-direction: column; justify-content: start; }
}

/* In a tall window, this puts the title between the town's signs and the school's spire. */
@media (max-aspect-ratio: 2/3) {
  .banner { top: calc(66% - 87vw); }
  .banner p { font-size: 3.6vw; }
}

@media (max-height: 520px), (max-height: 680px) and (max-width: 900px) {
  .dashboard { bottom: 0.25rem; gap: 0.2rem; }
  .notices p { padding-block: 0.1rem; font-size: 0.85rem; }
  .panel { gap: 0.2rem 1rem; width: auto; padding-block: 0.2rem; font-size: 0.75rem; }
  .gauges { flex-grow: 1; width: auto; min-width: 0; }
  .gauge { flex-grow: 1; width: 6rem; }
}

@media (max-height: 680px) and (min-width: 661px) {
  .layer { flex-direction: row; justify-content: center; }
}

/* Another row would cover the school here, so only a screen reader gets the buttons' captions. */
@media (max-height: 520px) and (max-width: 700px), (max-width: 370px) {
  .panel { column-gap: 0.5rem; padding-inline: 0.75rem 0.25rem; }
  .controls .caption { position: absolute; width: 1px; height: 1px; overflow: hidden; clip-path: inset(50%); }
}

/* Here there's room for one caption, but not for two. */
@media (max-width: 470px), (max-height: 680px) and (max-width: 780px), (min-width: 901px) and (max-width: 960px) {
  .again .caption { position: absolute; width: 1px; height: 1px; overflow: hidden; clip-path: inset(50%); }
}

@media (max-height: 680px) and (max-width: 660px) {
  .notices p { padding-inline: 0.5rem; font-size: 0.75rem; line-height: 1.25; }
  .outlook { font-size: 0.65rem; }
}

/* Here every row is squeezed, and only a screen reader gets the layers' heights. */
@media (max-height: 480px) and (max-width: 660px) {
  .panel { row-gap: 0.1rem; line-height: 1.1; }
  .outlook { line-height: 1; }
  .layer { justify-content: center; padding-block: 0.1em; }
  .layer dt { position: absolute; width: 1px; height: 1px; overflow: hidden; clip-path: inset(50%); }
  .gauge { row-gap: 0.2rem; }
  .track { height: 0.35rem; }
  .controls button { height: 1.5rem; min-height: 0; padding-block: 0; }
}

@media (max-height: 480px) and (max-width: 600px) {
  .controls button { width: 1.5rem; min-width: 0; padding-inline: 0; }
}

@media (max-height: 480px) and (max-width: 567px) {
  .ledger { grid-template-columns: repeat(2, auto 2.9rem); white-space: nowrap; }
  .ledger dd { text-align: left; }
}
