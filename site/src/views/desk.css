.desk-frame {
  position: relative;
  padding: var(--desk-edge);
  border-radius: 14px;
  background:
    repeating-linear-gradient(91deg, #0000 0 9px, #0000000f 9px 11px, #0000 11px 23px),
    linear-gradient(#8a5a33, #5f3a1e);
  box-shadow: inset 0 1px 0 #ffffff40, 0 14px 34px #0008;
}

#desk {
  display: block;
  width: 100%;
  border-radius: 5px;
  background: radial-gradient(ellipse at 45% 35%, #3d6e58, #24473a 70%, #1b382e);
  box-shadow: 0 0 0 2px #0005;
  user-select: none;
}

.groove { stroke: #0000004d; stroke-width: 26; stroke-linecap: round; }
.rod { stroke: #b9974e; stroke-width: 7; }
.rail circle { fill: var(--tint); stroke: #b9974e; stroke-width: 8; }

/* The paper is thin, so the sheets beneath show through a little. */
.sheet :global(.stock) { fill-opacity: 0.93; }
.shadow { fill: #0003; }
