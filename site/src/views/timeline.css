.timeline { position: relative; container-type: inline-size; }

.ruler {
  display: grid;
  grid-template: "earlier moment later scale done" / auto auto auto minmax(0, 1fr) auto;
  align-items: center;
  gap: 0 6px;
  padding: 6px 8px;
  border-radius: 4px;
  background: var(--graph-paper);
  color: var(--graphite);
  touch-action: manipulation;
}

p { margin: 0; }
.earlier { grid-area: earlier; }
.later { grid-area: later; }
.done { grid-area: done; background: var(--graphite); color: white; }
.moment { grid-area: moment; justify-self: center; width: 9.5ch; font: 700 0.9rem/1.15 var(--font-typed); text-align: center; }
.scale { grid-area: scale; position: relative; margin-inline: 4px; }
input { display: block; width: 100%; height: 30px; min-height: 0; margin: 0; padding: 0; accent-color: var(--graphite); }
.ends { display: flex; justify-content: space-between; gap: 8px; font-size: 0.7rem; line-height: 1.2; }
.ends span:last-child { text-align: right; }

@container (max-width: 500px) {
  .ruler { grid-template: "earlier moment later done" "scale scale scale scale" / auto minmax(0, 1fr) auto auto; gap: 4px; }
}
