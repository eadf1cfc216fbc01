.remarks { margin: 10px 8px 0; font: 1.1rem/1.3 var(--font-heading); text-align: center; }
p { margin: 0; }
.remark { font-weight: 700; }
.hint { color: #dccfb4; font-style: italic; }
strong { color: #ffb3a8; }

/* The space is kept for the longest remark, so that the docket doesn't jump about on a phone. */
@media (max-width: 640px) {
  .remarks { display: grid; align-content: center; min-height: 5.2em; margin: 4px 4px 0; font-size: 0.97rem; }
}
