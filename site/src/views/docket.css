.docket {
  display: grid;
  gap: 10px;
  padding: 14px 16px 16px;
  border-radius: 4px;
  background: var(--cream);
  color: var(--ink);
  box-shadow: 4px 4px #e9d27a, 8px 8px #e3a5b5, 0 14px 34px #0008;
}

header { display: flex; align-items: center; justify-content: space-between; }
h2 { margin: 0; font: 700 1.7rem/1.1 var(--font-heading); }
.case-number { margin: 0; font: 700 0.8rem var(--font-typed); text-transform: uppercase; color: #6b6052; }
.strictness { margin: 0; font: 700 0.85rem/1.15 var(--font-typed); color: var(--cancel); }
.story { margin: 0; font: italic 0.97rem/1.35 var(--font-heading); }

/* It's just wide enough for "Wednesday", so the time goes on a line of its own. */
.time-of-day { flex: none; width: 9.5ch; margin: 0 8px 0 auto; font: 700 0.9rem/1.2 var(--font-typed); text-align: right; }

.clock { width: 64px; flex: none; font: 700 17px var(--font-heading); text-anchor: middle; }
.face { fill: white; stroke: #8a6a2c; stroke-width: 6; }
.tick { stroke: var(--ink); stroke-width: 2.5; }
.hand { stroke: var(--cancel); stroke-width: 5; stroke-linecap: round; }

.permits { display: grid; gap: 4px; margin: 0; padding: 0; list-style: none; }

.permits li {
  position: relative;
  display: grid;
  grid-template-columns: 28px 1fr;
  column-gap: 9px;
  margin: 0;
  padding: 4px 8px 6px 6px;
  border: 1px solid #0002;
  border-radius: 3px;
  background: var(--tint);
  line-height: 1.15;
}

.letter {
  grid-row: span 2;
  align-self: center;
  border-radius: 4px;
  background: var(--shade);
  color: white;
  font-size: 1.1rem;
  line-height: 28px;
  text-align: center;
}

.title { font: 700 0.9rem/1.15 var(--font-heading); }
.standing { font: 0.8rem/1.15 var(--font-typed); }
.time-left { position: absolute; inset: auto auto 0 0; height: 5px; background: var(--state); }
.permits .valid { --state: var(--approve); border-color: var(--state); box-shadow: 0 0 0 1px var(--state); }
.permits .fading { --state: var(--cancel); }
.valid .standing { font-weight: 700; }

.ink { display: grid; grid-template-columns: 1fr auto; align-items: center; line-height: 1.25; text-align: right; }
.ink-left { font-weight: 700; }
.drops { grid-row: span 2; display: flex; gap: 6px; padding-left: 3px; }

.drops i {
  width: 18px;
  height: 18px;
  border: 2px solid var(--stamp-ink);
  border-radius: 0 50% 50%;
  background: var(--stamp-ink);
  rotate: 45deg;
  transition: background 300ms, opacity 300ms;
}

.drops .spent { background: none; opacity: 0.35; }

/* Eight forms have to fit beside the desk on a laptop. */
@media (max-height: 820px) {
  .docket { gap: 6px; padding: 8px 14px 12px; }
  .clock { width: 54px; }
  .permits { gap: 3px; }
  .permits li { padding-block: 1px 4px; }
  .time-left { height: 4px; }
  .letter { line-height: 26px; }
}

@media (max-width: 640px) {
  .docket { gap: 8px; margin-right: 8px; padding: 10px; }
  .permits { grid-template-columns: 1fr 1fr; }
  .permits li { grid-template-columns: 22px 1fr; column-gap: 6px; align-content: center; padding-inline: 4px; }
  .letter { font-size: 0.95rem; line-height: 22px; }
  .title { font-size: 0.85rem; line-height: 1.05; }
  .standing { font: 0.72rem/1.3 var(--font-sans); }
}
