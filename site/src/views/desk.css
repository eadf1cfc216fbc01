.desk-frame {
  position: relative;
  container-type: inline-size;
  /* A touch on the desk can't scroll it, so it has to fit beneath the masthead. */
  max-width: calc((100dvh - 68px) * 4 / 3);
  margin-inline: auto;
  padding: var(--desk-edge);
  border-radius: 14px;
  background:
    repeating-linear-gradient(91deg, #0000 0 9px, #0000000f 9px 11px, #0000 11px 23px),
    linear-gradient(#8a5a33, #5f3a1e);
  box-shadow: inset 0 1px 0 #ffffff40, 0 14px 34px #0008;
}

.desk-frame:focus-visible { outline: 2px solid #e9d27a66; outline-offset: 2px; }

.banner {
  position: absolute;
  inset: -9px 0 auto;
  width: fit-content;
  max-width: 96%;
  margin: 0 auto;
  padding: 4px 14px;
  border-radius: 4px;
  background: #fbec9a;
  color: var(--ink);
  box-shadow: 0 2px 6px #0008;
  font: 700 clamp(0.7rem, 2.8cqw, 0.95rem) var(--font-typed);
  text-align: center;
  pointer-events: none;
}

.banner.warning { background: #ffcac4; }

#surface {
  display: block;
  width: 100%;
  border-radius: 5px;
  background: radial-gradient(ellipse at 45% 35%, #3d6e58, #24473a 70%, #1b382e);
  box-shadow: 0 0 0 2px #0005;
  user-select: none;
  touch-action: none;
  cursor: none;
}

.watching #surface { cursor: default; }

/* A plan is drawn on squared paper. */
.desk-frame.in-pencil { background: linear-gradient(#7d8794, #59626e); }

.in-pencil #surface {
  background:
    linear-gradient(#3d5a8026 1px, #0000 0) 0 0 / 100% calc(100% / 18),
    linear-gradient(90deg, #3d5a8026 1px, #0000 0) 0 0 / calc(100% / 24) 100%,
    var(--graph-paper);
}

.in-pencil .groove { stroke: #0000001a; }
.in-pencil .rod { stroke: #7d8794; }

.groove { stroke: #0000004d; stroke-width: 26; stroke-linecap: round; }
.rod { stroke: #b9974e; stroke-width: 7; }
.rail circle { fill: var(--tint); stroke: #b9974e; stroke-width: 8; }

/* The paper is thin, so the sheets beneath show through a little. */
.sheet :global(.stock) { fill-opacity: 0.93; }
.shadow { fill: #0003; }

.lit, .letter { text-anchor: middle; }
.approve { color: var(--approve); --wash: #7be3a0; }
.renew { color: var(--renew); --wash: #93c4ff; }
.cancel { color: var(--cancel); --wash: #ff9c92; }
.lit-area { fill: var(--wash); fill-opacity: 0.66; stroke: currentColor; stroke-width: 8; }
.lit.dangerous .lit-area { fill-opacity: 0.42; stroke-width: 4; }
.lit.waiting .lit-area { fill-opacity: 0.12; stroke-width: 6; stroke-dasharray: 18 14; }
.sign { font: 700 96px var(--font-sans); fill: currentColor; }
.word { font: 700 29px var(--font-sans); fill: currentColor; }
.lit.dangerous .sign { opacity: 0.55; }
.letter { stroke: #fffc; stroke-width: 12; stroke-linejoin: round; paint-order: stroke; }
.letter.waiting { fill: #5c9c77; }
.overlap { fill: #ffd21f; fill-opacity: 0.6; stroke: white; stroke-width: 7; }

.callout {
  font: 700 92px var(--font-heading);
  text-anchor: middle;
  fill: var(--cancel);
  stroke: white;
  stroke-width: 20;
  stroke-linejoin: round;
  paint-order: stroke;
  pointer-events: none;
  animation: float-up 1.4s ease-out forwards;
}

.callout.good { fill: var(--approve); }
@keyframes float-up {
  65% { opacity: 1; }
  to { opacity: 0; translate: 0 -110px; }
}
