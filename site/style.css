@import "stet/look";

@palette { color: #5b3a9b; gray: warm }

:root {
  --font-sans: "Helvetica Neue", Helvetica, Arial, sans-serif;
  --font-heading: "Times New Roman", "Liberation Serif", Times, serif;
  --font-typed: "Courier New", "Liberation Mono", Courier, monospace;
  --radius: 5px;

  --wall: #221d1a;
  --cream: #f7f0df;
  --ink: #2a2420;
  --stamp-ink: #5b2fa8;
  --approve: #0f7a3d;
  --renew: #145fc4;
  --cancel: #c2261f;
  --graphite: #343b46;
  --graph-paper: #e4ebf1;
  --desk-edge: 12px;
}

body { background: var(--wall); }

/* Each form has a paper of its own, and a dark shade of it to print with. */
.tint-0 { --tint: #fffdf5; --shade: #4d4841; }
.tint-1 { --tint: #fbec9a; --shade: #6f5a00; }
.tint-2 { --tint: #fbd0da; --shade: #932f55; }
.tint-3 { --tint: #cbe6f7; --shade: #1f5877; }
.tint-4 { --tint: #fdd3a4; --shade: #8a4506; }
.tint-5 { --tint: #e0d4f7; --shade: #583e96; }
.tint-6 { --tint: #dbedba; --shade: #486318; }
.tint-7 { --tint: #c0ece3; --shade: #136357; }

.office {
  min-height: 100dvh;
  padding: 0 20px 16px;
  background: radial-gradient(ellipse at 40% 30%, #3b322b, var(--wall) 75%);
  color: var(--cream);
}

/* The desk is as large as it can be while the whole office still fits the window. */
.masthead, .counter {
  width: min(100%, max(48rem, (100dvh - 140px) * 4 / 3 + 356px));
  margin-inline: auto;
}

.masthead { display: flex; align-items: center; gap: 8px; height: 60px; }

.masthead h1 {
  margin: 0 auto 0 0;
  font: 700 1.75rem var(--font-typed);
  letter-spacing: -0.03em;
  white-space: nowrap;
  color: var(--cream);
  text-shadow: 2px 2px #e9c94c70, 4px 4px #ef8fa850;
}

.masthead button { color: var(--cream); background: none; }
.masthead button:hover { background: #ffffff1f; }
.masthead .plan-button:enabled { box-shadow: inset 0 0 0 1px #f7f0df80; }
.masthead .plan-button[aria-pressed="true"] { background: var(--graph-paper); color: var(--graphite); }

/* A toast keeps clear of the masthead's buttons and the docket's. It's over the title if it fits. */
.toasts { --toasts-inset: 58px auto auto 6px; width: min(100% - 12px, 44rem); }
@media (min-width: 1260px) and (min-height: 700px) { .toasts { --toasts-inset: 2px auto auto 6px; } }
.toast { margin: 0; background: #fbec9a; color: var(--ink); }

dialog { background: var(--cream); color: var(--ink); }
dialog h2 { font: 700 1.6rem var(--font-heading); }

/* A dialog's list of cases or of offices. */
.drawers { display: grid; gap: 8px; margin: 16px 0; padding: 0; list-style: none; }
.drawers li { margin: 0; }

.drawer {
  display: grid;
  grid-template-columns: 1fr auto;
  align-items: center;
  width: 100%;
  padding: 8px 14px;
  border: 1px solid #0003;
  border-radius: 4px;
  background: #fffdf5;
  text-align: left;
}

.drawer:enabled:hover { background: #fbec9a; }
.drawer[aria-current] { box-shadow: inset 5px 0 var(--stamp-ink); }
.drawer b { font: 700 1.2rem var(--font-heading); }
.drawer small { grid-row: 2; }

/* It says why it can't be chosen, so it has to stay legible. */
.drawer:disabled { border-style: dashed; background: none; color: #6b6052; opacity: 1; }

.counter { display: grid; grid-template-columns: minmax(0, 1fr) 336px; gap: 20px; align-items: start; }
.timeline { margin-top: 10px; }
.papers { display: grid; grid-template-columns: minmax(0, 1fr); gap: 8px; align-items: start; }

/* The plan goes above the docket while planning, and beneath it in play, unless there's room for a
   column of its own. */
.office:not(.planning) .plan { order: 1; margin-top: 8px; }

@media (min-width: 1200px) and (min-height: 541px) and (min-aspect-ratio: 7 / 5) {
  .with-plan :is(.masthead, .counter) { width: min(100%, max(64rem, (100dvh - 140px) * 4 / 3 + 620px)); }
  .with-plan .counter { grid-template-columns: minmax(0, 1fr) 600px; }
  .with-plan .papers { grid-template-columns: minmax(0, 1fr) 336px; gap: 12px; }
  .office.with-plan .plan { order: 0; margin: 0; }
}

@media (max-width: 640px), (max-width: 1000px) and (orientation: portrait) {
  :root { --desk-edge: 5px; }
  .office { padding: 0 6px 24px; }
  .counter { grid-template-columns: minmax(0, 1fr); gap: 6px; }
  .masthead { height: 52px; gap: 0; padding-left: 6px; }
  .planning #desk { max-width: calc((100dvh - 176px) * 4 / 3); }
}

/* On a phone that's held sideways, the timeline and the plan go beside the desk. */
@media (max-height: 540px) and (min-width: 530px) {
  .planning .counter { grid-template: "desk timeline" auto "desk plan" auto "desk docket" 1fr / minmax(0, 1fr) 336px; row-gap: 8px; }
  .planning :is(.workspace, .papers) { display: contents; }
  .planning #desk { grid-area: desk; position: sticky; top: 10px; width: 100%; max-width: calc((100dvh - 68px) * 4 / 3); }
  .planning .timeline { grid-area: timeline; margin: 0; }
  .planning .plan { grid-area: plan; }
  .planning .docket { grid-area: docket; }

  @media (max-width: 740px) {
    .planning .counter { grid-template: "desk timeline" auto "desk plan" 1fr "docket docket" / minmax(0, 1fr) 252px; column-gap: 8px; }
    .planning .docket { z-index: 1; }
  }
}

/* With a touch screen's buttons, the labels need 680px, and more with a scroll bar or another font.
   The buttons keep their names for a screen reader. */
@media (max-width: 740px) {
  .masthead .label { position: absolute; width: 1px; height: 1px; overflow: hidden; clip-path: inset(50%); }
}

/* The narrowest windows may lose some of their width to a scroll bar. */
@media (max-width: 640px) {
  .masthead h1 { font-size: min(1.35rem, 5.6vw, 12vw - 23px); }
}

@media print {
  body, .office { background: none; }
  .masthead { display: none; }
}
