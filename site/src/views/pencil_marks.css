.cross { opacity: 0.4; pointer-events: none; }
.cross.chosen { opacity: 1; }
.cross path { stroke: var(--graphite); stroke-width: 7; stroke-linecap: round; }
.cross .edge { stroke: white; stroke-width: 15; }
.cross circle { fill: var(--graphite); stroke: white; stroke-width: 6; }
.cross text { font: 700 64px var(--font-sans); text-anchor: middle; fill: white; }

.pencil-ring { color: #e0189a; pointer-events: none; }
.pencil-ring :global(circle) { fill: none; stroke: currentColor; stroke-width: 12; }
.pencil-ring :global(.edge circle) { stroke: #ffd9f1; stroke-width: 18; }
.pencil-ring.due :global(.closing) { stroke-width: 28; }
.pencil-ring .spot { fill: currentColor; stroke: white; stroke-width: 8; paint-order: stroke; }

.pencil-ring text {
  font: italic 700 62px var(--font-heading);
  text-anchor: middle;
  fill: currentColor;
  stroke: white;
  stroke-width: 14;
  stroke-linejoin: round;
  paint-order: stroke;
}
