.guidance { width: 60rem; }

/* Side by side, it all fits a laptop's screen. */
@media (min-width: 900px) { .parts { display: grid; grid-template-columns: 5fr 3fr; gap: 32px; } }

h2 { outline: none; }
h3 { margin: 8px 0 0; font: 700 1.2rem var(--font-heading); }
p { margin: 10px 0; }
ul { display: grid; gap: 8px; margin: 14px 0; padding: 0; list-style: none; }
li { display: grid; grid-template-columns: 46px 1fr; align-items: center; gap: 12px; margin: 0; }

.swatch { height: 40px; border: 2px solid; font-size: 1.3rem; font-weight: 700; line-height: 36px; text-align: center; }
.approve { color: var(--approve); background: #b0edc6; }
.renew { color: var(--renew); background: #bcdaff; }
.cancel { color: var(--cancel); background: #ffcac4; }
.overlap { color: white; background: #f0d640; }

.keys { display: block; columns: 5 10rem; column-gap: 28px; margin: 14px 0; }
.keys :global(div) { padding-block: 4px; break-inside: avoid; }
.guidance p { color: var(--ink); }
