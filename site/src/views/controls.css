.controls {
  display: grid;
  grid-template-columns: repeat(6, minmax(0, 1fr));
  gap: 6px;
  padding-top: 10px;
  border-top: 1px dashed #0004;
}

.controls > button { grid-column: span 3; padding-inline: 6px; background: #e8dec5; }
.controls > button:hover { background: #ddd0b0; }
.controls > .pause { grid-column: span 2; }
.controls > .offices { grid-column: span 6; }
.segmented { grid-column: span 4; width: auto; background: #e8dec5; }
.segmented button { flex: 1; padding-inline: 4px; }

@media (max-height: 820px) and (pointer: fine) {
  .controls { gap: 4px; padding-top: 7px; }
  .controls > button { min-height: 28px; padding-block: 0; }
}

/* On a laptop, there's no height to spare for another row. */
@media (min-width: 641px) and (pointer: fine) {
  .controls > .afresh { grid-column: span 2; padding-inline: 2px; }
}

@media (max-width: 340px) {
  .controls > button { padding-inline: 2px; font-size: 0.85rem; }
}
