.drawer :global(.seals) { grid-row: span 2; font-size: 1.6rem; }
