.seals { display: inline-flex; gap: 0.12em; vertical-align: middle; }
svg { width: 1em; color: #d9cfba; fill: currentColor; }
svg.earned { color: var(--cancel); }
.scallops { stroke: currentColor; stroke-width: 4; stroke-dasharray: 0 3.73; stroke-linecap: round; }
path { fill: var(--cream); }
