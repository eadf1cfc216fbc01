.chalk { color: white; pointer-events: none; }
.chalk.due { color: #ffd21f; }
circle { fill: none; stroke: currentColor; stroke-width: 10; }
.closing { stroke-dasharray: 30 18; }
.edge circle { stroke: var(--ink); stroke-width: 20; }
.spot { fill: currentColor; stroke: var(--ink); paint-order: stroke; }

text {
  font: 700 62px var(--font-sans);
  text-anchor: middle;
  fill: currentColor;
  stroke: var(--ink);
  stroke-width: 14;
  stroke-linejoin: round;
  paint-order: stroke;
}
