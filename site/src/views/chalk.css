.chalk { color: white; pointer-events: none; }
.chalk.due { color: #ffd21f; }
.chalk :global(circle) { fill: none; stroke: currentColor; stroke-width: 10; }
.chalk :global(.closing) { stroke-dasharray: 30 18; }
.chalk :global(.edge circle) { stroke: var(--ink); stroke-width: 20; }
.chalk .spot { fill: currentColor; stroke: var(--ink); paint-order: stroke; }

text {
  font: 700 62px var(--font-sans);
  text-anchor: middle;
  fill: currentColor;
  stroke: var(--ink);
  stroke-width: 14;
  stroke-linejoin: round;
  paint-order: stroke;
}
