.cross { opacity: 0.4; pointer-events: none; }
.cross.chosen { opacity: 1; }
.cross path { stroke: var(--graphite); stroke-width: 7; stroke-linecap: round; }
.cross .edge { stroke: white; stroke-width: 15; }
.cross circle { fill: var(--graphite); stroke: white; stroke-width: 6; }
.cross text { font: 700 64px var(--font-sans); text-anchor: middle; fill: white; }
