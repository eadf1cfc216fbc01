.stamp { pointer-events: none; }

.sight { --sight: var(--stamp-ink); fill: none; }
.sight.good { --sight: var(--approve); }
.sight.ruinous { --sight: var(--cancel); }
.sight.dry { opacity: 0.35; }
.halo { stroke: white; stroke-width: 18; }
.ring { stroke: var(--sight); stroke-width: 10; }
.dot { fill: var(--sight); stroke: white; stroke-width: 4; }
.tally { font: 700 76px var(--font-sans); text-anchor: end; fill: var(--sight); stroke: white; stroke-width: 16; paint-order: stroke; }

/* The stamp is held up and to one side, so that it doesn't hide where it will land. */
.tool { transform: translate(120px, -110px) rotate(18deg); opacity: 0.92; }
.tool.struck { animation: strike 480ms ease-in-out; }
@keyframes strike {
  0%, 30% { transform: translate(0, 14px) scale(1.05, 0.94); opacity: 1; }
}

.rubber { fill: var(--stamp-ink); }
.block { fill: #b9833f; }
.block-top { fill: #e0b06a; }
.neck { fill: #6e2a1b; }
.knob { fill: #8f3521; }
.shine { fill: #ffffff59; }

.put-down { visibility: hidden; }
.pencil { stroke: var(--graphite); stroke-width: 4; stroke-linejoin: round; }
.wood { fill: #f0d7ac; }
.lead { fill: var(--graphite); }
.paint { fill: #f2b632; }
.eraser { fill: #ef8fa8; }

@media (prefers-reduced-motion: reduce) { .tool.struck { animation: none; } }
