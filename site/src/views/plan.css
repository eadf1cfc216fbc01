.plan { padding: 8px 8px 6px; border-radius: 4px; outline: none; background: var(--graph-paper); color: var(--graphite); }
h2 { margin: 0 4px; font: 700 0.8rem var(--font-typed); text-transform: uppercase; color: inherit; }
.plan-verdict { margin: 2px 4px 6px; font: 700 1.05rem/1.2 var(--font-heading); }
.wins { color: var(--approve); }

ol { margin: 0; padding: 0; list-style: none; }
li { display: flex; align-items: center; margin: 0; border-top: 1px solid #3d5a8033; }
li > .icon { flex: none; }

.choose { flex: 1; display: grid; grid-template-columns: 22px minmax(0, 1fr); gap: 0 7px; padding: 4px; font-size: 0.82rem; line-height: 1.2; text-align: left; }
.choose:disabled { opacity: 1; }
.choose:enabled:hover { background: #fff9; }
.choose[aria-current] { background: white; box-shadow: inset 0 0 0 1px var(--graphite); }
.ordinal { grid-row: span 3; align-self: center; border-radius: 50%; background: var(--graphite); color: white; line-height: 22px; text-align: center; }
.when { font: 700 0.82rem var(--font-typed); }

.idle .choose { color: #5b6470; }
.idle .ordinal { background: none; color: inherit; box-shadow: inset 0 0 0 1px; }
.crossed-out :is(.ordinal, .when) { text-decoration: line-through 2px; }
.blamed .ordinal { background: #a34400; color: white; }
.blame { color: #a34400; }
