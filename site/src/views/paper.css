.stock { fill: var(--tint); stroke: var(--shade); stroke-width: 3; }
.perforation { stroke: var(--shade); stroke-width: 5; stroke-dasharray: 0 16; stroke-linecap: round; opacity: 0.5; }
.letter-plate { fill: var(--shade); }
.form-letter { font: 700 58px var(--font-sans); fill: white; text-anchor: middle; }
.terms { font: 700 31px var(--font-typed); fill: var(--shade); }
.form-title { font: 700 46px var(--font-heading); fill: var(--ink); }
.small-print { font: italic 28px var(--font-heading); fill: var(--shade); }

.printed { fill: none; stroke: var(--shade); stroke-width: 3; opacity: 0.7; }
.caption { font: 700 29px var(--font-sans); fill: var(--shade); stroke: none; text-anchor: middle; }
.printed.cancel { opacity: 1; }
.cancel .caption { fill: #8c0f0a; }

.impression { color: var(--stamp-ink); fill: currentColor; text-anchor: middle; opacity: 0.9; }
.impression.carbon { color: #23407c; opacity: 0.72; }
.rim, .inner-rim { fill: none; stroke: currentColor; }
.rim { stroke-width: 8; stroke-dasharray: 90 2 41 3 130 2 60 1; }
.inner-rim { stroke-width: 2.5; }
.impression.penciled { color: #596270; }
.penciled .rim { stroke-width: 5; stroke-dasharray: 14 9; }
.seen { font: 700 27px var(--font-sans); }
.serial { font: 700 36px var(--font-heading); }
