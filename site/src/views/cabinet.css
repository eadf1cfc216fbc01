ol { display: grid; gap: 8px; margin: 16px 0; padding: 0; list-style: none; }
li { margin: 0; }

.drawer {
  display: grid;
  grid-template-columns: 1fr auto;
  align-items: center;
  width: 100%;
  padding: 8px 14px;
  border: 1px solid #0003;
  border-radius: 4px;
  background: #fffdf5;
  text-align: left;
}

.drawer:hover { background: #fbec9a; }
.drawer[aria-current] { box-shadow: inset 5px 0 var(--stamp-ink); }
b { font: 700 1.2rem var(--font-heading); }
small { grid-row: 2; }
.drawer :global(.seals) { grid-row: span 2; font-size: 1.6rem; }
