.remark {
  min-height: 2.8em;
  margin: 12px 8px 0;
  font: 1.06rem/1.4 var(--font-heading);
  text-align: center;
  text-wrap: balance;
}

strong { color: #ffb3a8; }
