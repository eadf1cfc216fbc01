.file { max-width: 56rem; margin: 4px auto 40px; color: var(--ink); animation: hand-over 450ms ease-out; }
@keyframes hand-over { from { translate: 0 50px; opacity: 0; } }

.tab {
  width: fit-content;
  margin: 0 0 0 24px;
  padding: 8px 28px 4px;
  border-radius: 12px 12px 0 0;
  background: #dbb873;
  font: 700 1rem var(--font-typed);
}

.folder {
  display: grid;
  gap: 26px;
  padding: clamp(10px, 3vw, 28px);
  border-radius: 8px;
  background: linear-gradient(#dbb873, #cfa85e);
  box-shadow: 0 14px 34px #0008;
}

.leaf {
  padding: clamp(16px, 3.5vw, 32px);
  background: #fffdf5;
  box-shadow: 4px 4px #fbec9a, 8px 8px #fbd0da, 9px 10px 10px #0004;
}

h3 { margin: 0 0 14px; font: 700 1rem var(--font-typed); letter-spacing: 0.08em; text-transform: uppercase; }

.decision { display: grid; grid-template-columns: 1fr 250px; gap: 18px 28px; }
.letterhead { margin: 0; font: 700 0.85rem var(--font-typed); text-transform: uppercase; }
.strictness { margin: 4px 0 0; font: 700 0.95rem var(--font-typed); color: var(--cancel); }

h2 {
  width: fit-content;
  margin: 20px 0;
  padding: 2px 18px;
  border: 6px double;
  border-radius: 8px;
  outline: none;
  color: var(--cancel);
  font: 700 clamp(2rem, 8vw, 3rem) var(--font-sans);
  letter-spacing: 0.08em;
  text-transform: uppercase;
  rotate: -3deg;
}

h2.granted { color: var(--approve); }
.ending { margin: 0; font: 1.4rem/1.25 var(--font-heading); }
.rating { display: flex; align-items: center; gap: 10px; margin: 14px 0; font-size: 2.1rem; }
.rating > span:last-child { font: 700 1rem var(--font-typed); }

.figures { display: flex; flex-wrap: wrap; gap: 6px 26px; margin: 0; }
.figures dt { font-size: 0.8rem; color: #6b6052; }
.figures dd { margin: 0; font: 700 1.5rem var(--font-typed); }

figure { align-self: start; margin: 14px 0 0; padding: 10px; background: white; box-shadow: 0 2px 8px #0005; rotate: 3deg; }
figcaption { margin-top: 8px; font: italic 0.95rem var(--font-heading); text-align: center; }
.next-steps { grid-column: 1 / -1; }

.minutes { margin: 0; padding: 0; list-style: none; }
.minutes li { display: grid; grid-template-columns: 11.5rem 1fr; margin: 0; padding: 14px 0; border-top: 1px dashed #0004; }
.when { margin: 0; font: 0.9rem/1.5rem var(--font-typed); }
h4 { margin: 0; font: 700 1rem/1.5rem var(--font-typed); }
.note { display: grid; grid-template-columns: 28px 1fr; gap: 10px; align-items: start; margin: 10px 0 0; }
.letter { border: 1px solid var(--shade); border-radius: 4px; background: var(--tint); color: var(--shade); line-height: 26px; text-align: center; }
.form-name { font: 700 1.1rem var(--font-heading); }
.finding { display: block; margin: 0; font: 1.1rem/1.3 var(--font-heading); }

.verdict { margin-left: 4px; color: var(--cancel); font-size: 0.72rem; font-weight: 700; letter-spacing: 0.06em; text-transform: uppercase; white-space: nowrap; }
.verdict.approved { color: var(--approve); }
.verdict.renewed { color: var(--renew); }
.verdict.in_margin { color: #6b6052; }

.spread { display: flex; flex-wrap: wrap; align-items: center; justify-content: center; gap: 20px; }
.exhibit { max-width: 100%; box-shadow: 2px 4px 8px #0005; rotate: -1.2deg; }
.exhibit:nth-child(even) { rotate: 1.5deg; }

@media (max-width: 700px) {
  .decision, .minutes li { grid-template-columns: minmax(0, 1fr); }
  figure { order: 1; justify-self: center; width: 230px; }
  .spread { gap: 12px; }
  .exhibit { zoom: 0.8; }
}

@media (prefers-reduced-motion: reduce) { .file { animation: none; } }

@media print {
  .folder, .leaf, .tab { padding: 0; background: none; box-shadow: none; }
  .next-steps { display: none; }
  .minutes li, .exhibit { break-inside: avoid; }
}
