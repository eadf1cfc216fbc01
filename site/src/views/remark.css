.remarks { margin: 10px 8px 0; font: 1.1rem/1.3 var(--font-heading); text-align: center; }
p { margin: 0; }
.remark { font-weight: 700; }
.advice { color: #dccfb4; font-style: italic; }
strong { color: #ffb3a8; }
