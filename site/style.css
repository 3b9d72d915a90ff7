@import "stet/look";

@palette { color: #ff4fa8 }

:root {
  --pink: #ff66b5;
  --green: #5dffb0;
  --gold: #ffd36b;
}

html, body { height: 100%; margin: 0; overflow: hidden; background: #0a0820; }

main { position: fixed; inset: 0; user-select: none; -webkit-user-select: none; }

canvas { display: block; width: 100%; height: 100%; touch-action: none; }
canvas.can-pinch { cursor: grab; }
canvas.can-reel { cursor: pointer; }
canvas.pinching { cursor: grabbing; }

/* Words that lie over the picture let the pointer through to it. They grow with the browser's default
   text for as long as the window measures 21 by 36 em. The layouts below are chosen by ems too, so
   large text gets the layout of a smaller window. */
.overlay {
  --text: min(1rem, max(16px, min(100vmin / 21, 100vmax / 36)));
  position: absolute;
  inset: 0;
  container-type: size;
  font-size: var(--text);
  pointer-events: none;
}

/* The title goes up with the school, when the dashboard takes some of the stage's height. */
.banner {
  --stage: calc(100cqh - var(--shortfall));
  --headline: min(7vw, 0.07 * var(--stage));
  position: absolute;
  inset: calc(0.07 * var(--stage)) 1rem auto;
  text-align: center;
  transition: opacity 0.8s, visibility 0.8s;
}
.banner.away { opacity: 0; visibility: hidden; }
.banner h1, .finale {
  margin: 0;
  font-size: clamp(1.3 * var(--text), var(--headline), 4.5 * var(--text));
  font-weight: 700;
  font-style: italic;
  line-height: 1.1;
  color: #fff3fb;
  text-shadow: 0 0 0.08em #ff8ccb, 0 0 0.35em var(--pink), 0 0 1em var(--pink);
}
.banner p { margin: 0.7em 0 0; font-size: clamp(0.85em, 2.2vh, 1.3em); color: #cdbff5; }

/* In a tall window, this puts the title between the town's signs and the school's spire. */
@media (max-aspect-ratio: 2/3) {
  .banner { --headline: 9vw; top: max(0.5em, 0.66 * var(--stage) - 87vw); }
  .banner p { font-size: 3.6vw; }
}

.finale { color: #47155c; text-shadow: 0 0 0.15em #fff2c8, 0 0 0.6em #fff2c8; animation: dawn 2s; }
@keyframes dawn { from { opacity: 0; } }

dialog.help { background: #1b1040; border-color: rgb(190 160 255 / 0.3); }
dialog.help h2 { outline: none; }
dialog.help p { color: #e6dcff; }

/* The dashboard has five layouts. Where several apply, a later one overrides an earlier one.

     Wide       a desktop                     any window that's none of those below
     Stacked    a tablet or an upright phone  up to 900 px wide
     Short      a phone on its side           up to 520 px high, or stacked and up to 680 px high
     Small      a small phone                 short, and up to 660 px wide
     Squeezed   the smallest windows          small, and up to 480 px high

   Two more things go by the room that there is in any layout, and come last: the buttons' captions
   and the lines of advice. Comments give sizes in px for 16 px text, so 56.25em is 900 px.
   test/fit.mjs tries both sides of each size. */

/* Wide: the weather lies above one row of gauges, ledger and buttons. */
.dashboard {
  --gap: 0.5rem;
  position: absolute;
  inset: auto 0.5rem max(0.75rem, env(safe-area-inset-bottom));
  display: grid;
  grid-template-columns: 100%;
  justify-items: center;
  gap: var(--gap);
}

/* The school stands on top of this box, whose height is fixed so that it holds still as the words
   change. It holds the longest advice that a level school gets, and part of the row above that. This
   row is only used in the air, where the school hovers clear of the rest of it. */
.words {
  --headline: min(9vw, 7vh);
  --padding: 0.35rem;
  display: flex;
  flex-direction: column;
  justify-content: flex-end;
  align-items: center;
  gap: var(--gap);
  height: calc(var(--lines, 1) * 1lh + 2 * var(--padding) + var(--gap) + max(1.3em, 0.55 * var(--headline)));
  font-size: 1.1em;
}
.notices { display: flex; flex-wrap: wrap-reverse; justify-content: center; gap: 0.2rem 0.4rem; }
.notices p, .panel { background: rgb(16 9 38 / 0.82); border-radius: 1.1rem; }
.notices p { margin: 0; padding: var(--padding) 1em; text-align: center; text-wrap: balance; color: #fff3d1; }
.above strong { color: var(--pink); font-variant-numeric: tabular-nums; }
.above.ready strong { color: var(--green); }
.panel {
  display: flex;
  flex-wrap: wrap;
  justify-content: space-between;
  align-items: center;
  gap: 0.6rem 1rem;
  width: calc(59 * var(--text));
  max-width: 100%;
  padding: 0.6rem 0.75rem 0.6rem 1.25rem;
  border: 1px solid rgb(190 160 255 / 0.22);
  font-size: calc(0.85 * var(--text));
  font-variant-numeric: tabular-nums;
  pointer-events: auto;
}

/* The look would size these by the browser's text, however little room there was. */
.panel { --label: calc(0.8125 * var(--text)); --button: calc(2 * var(--text)); }
@media (pointer: coarse) { .panel { --label: calc(0.875 * var(--text)); --button: calc(2.75 * var(--text)); } }

.panel dl, .panel dd, .panel dt { margin: 0; }
.panel dt { color: #b9aae0; font-size: var(--label); font-weight: 400; }
.panel dd { text-align: right; color: white; }
.controls { display: flex; }
.controls button { height: var(--button); min-height: 0; }
.controls .icon { width: var(--button); }
.controls .icon svg { font-size: calc(1.1 * var(--label)); }
.ledger { display: grid; grid-template-columns: auto calc(3.7 * var(--text)); gap: 0 0.4rem; }

.outlook { display: flex; align-items: center; gap: 0.6em; width: 100%; line-height: 1.2; }
.outlook dl { display: flex; flex: 1; gap: 0.3em; }
.morning { color: var(--gold); white-space: nowrap; }
.layer { display: flex; flex: auto; align-items: center; justify-content: center; column-gap: 0.5em; padding: 0.2em 0.4em; border-radius: 0.5rem; background: #251a47; }
.layer dt { white-space: nowrap; }
.layer dt, .layer dd { font-size: inherit; text-align: center; }
.layer dd { text-wrap: balance; }
.layer[aria-current="true"] { background: var(--gold); }
.layer[aria-current="true"] > * { color: #251040; }

.gauges { display: flex; gap: 1.5rem; }
.gauge { --tone: var(--pink); display: grid; grid-template-columns: auto 1fr; gap: 0.35rem; width: calc(8.5 * var(--text)); }
.gauge > * { white-space: nowrap; }
.gauge.ready { --tone: var(--green); }
.gauge.height { --tone: var(--gold); }
.gauge .reading, .gauge .altitude { font-weight: 700; color: var(--tone); }
.forecast .reading::before { content: "→ "; }
.track { position: relative; grid-column: span 2; height: 0.5rem; border-radius: 1rem; background: #32245a; }
.track > div { position: absolute; height: 100%; border-radius: 1rem; }
.filled, .marble { background: var(--tone); box-shadow: 0 0 0.6rem var(--tone); transition: width 0.25s, left 0.25s; }
.level-zone { left: 50%; translate: -50%; outline: 1.5px solid var(--green); outline-offset: 3px; }
.marble { width: 0.5rem; translate: -50%; scale: 1.3; }

/* A block below sets --unseen, to nothing, on words that only a screen reader should get. While it
   isn't set, these values are invalid, and so the words show as usual. */
.caption, .layer dt {
  position: var(--unseen) absolute;
  width: var(--unseen) 1px;
  height: var(--unseen) 1px;
  overflow: var(--unseen) hidden;
  clip-path: var(--unseen) inset(50%);
}

/* Stacked: the panel is narrow. The gauges get a row to themselves, and each layer's name goes under
   its heights. */
@container (width <= 56.25em) {
  .words { font-size: 1em; }
  .panel { column-gap: 0; width: min(100%, calc(28 * var(--text))); padding-inline: 1rem; }
  .gauges, .gauge { width: 100%; }
  .gauges { gap: 0.8rem; }
  .outlook { font-size: calc(0.75 * var(--text)); }
  .layer { flex-direction: column; justify-content: start; }
}

/* Short: the school needs the height, so the panel spreads sideways, in smaller text and as few rows
   as will fit. */
@container (height <= 32.5em), (height <= 42.5em) and (width <= 56.25em) {
  .dashboard { --gap: 0.2rem; bottom: 0.25rem; }
  .words { --padding: 0.1rem; font-size: 0.85em; }
  .panel { gap: 0.2rem 1rem; width: auto; padding-block: 0.2rem; font-size: calc(0.75 * var(--text)); }
  .gauges { flex-grow: 1; width: auto; min-width: 0; }
  .gauge { flex-grow: 1; width: calc(6 * var(--text)); }
  .layer { flex-direction: row; justify-content: center; }
}

/* Small: there's no width to spread into, so the text shrinks again, and each layer's name goes back
   under its heights. */
@container (height <= 42.5em) and (width <= 41.25em) {
  .words { font-size: 0.75em; line-height: 1.25; }
  .notices p { padding-inline: 0.5rem; }
  .outlook { font-size: calc(0.65 * var(--text)); }
  .layer { flex-direction: column; justify-content: start; }
}

/* Squeezed: every row is as low as it can be, and the layers lose their heights. */
@container (height <= 30em) and (width <= 41.25em) {
  .panel { row-gap: 0.1rem; line-height: 1.1; }
  .outlook { line-height: 1; }
  .layer { justify-content: center; padding-block: 0.1em; }
  .layer dt { --unseen: ; }
  .gauge { row-gap: 0.2rem; }
  .track { height: 0.35rem; }
  .controls button { height: calc(1.5 * var(--text)); padding-block: 0; }

  /* Up to 600 px wide, narrower buttons keep the gauges, the ledger and the buttons in one row. */
  @container (width <= 37.5em) {
    .controls button, .controls .icon { width: calc(1.5 * var(--text)); min-width: 0; padding-inline: 0; }
  }

  /* Under 568 px they take two rows, and the ledger goes on one line to keep its row low. */
  @container (width < 35.5em) {
    .ledger { grid-template-columns: repeat(2, auto calc(2.9 * var(--text))); white-space: nowrap; }
    .ledger dd { text-align: left; }
  }
}

/* Captions go where they would push the buttons onto another row. These widths come from measuring
   that row, so measure it again if its words change.

   With both captions and a touch screen's larger buttons, the row fits from about 470 px when it's
   stacked, 780 px when it's short and 960 px when it's wide. Up to there, "Fly it again" is an icon. */
@container (width <= 29.375em), (height <= 42.5em) and (width <= 48.75em), (56.25em < width <= 60em) {
  .again .caption { --unseen: ; }
}

/* With one caption, a short row fits from about 720 px, and a stacked one from about 370 px with a
   mouse. Up to there, "Reel all in" is an icon too. A short window over 520 px high can spare a row. */
@container (height <= 32.5em) and (width <= 45em), (width <= 23.125em) {
  .panel { column-gap: 0.5rem; padding-inline: 0.75rem 0.25rem; }
  .controls .caption { --unseen: ; }
}

/* The longest advice takes one line, except in these windows, of which none is in both blocks. It
   takes two up to 720 px wide, or in the small layout's smaller text, up to 544 px. */
@container (height > 42.5em) and (23.5em < width <= 45em), (height <= 42.5em) and (width <= 34em) {
  .words { --lines: 2; }
}

/* In full-size text, it takes three up to 376 px wide. */
@container (height > 42.5em) and (width <= 23.5em) {
  .words { --lines: 3; }
}
