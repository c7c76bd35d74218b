.bench {
  grid-area: bench;
  display: grid;
  grid-template-columns: repeat(3, minmax(0, 1fr));
  place-self: center;
  width: 100%;
  max-width: max(560px, (100dvh - var(--bars) - 310px) * 3.3);
  text-align: center;
}

p, h2 { margin: 0; }
.scene { position: relative; grid-column: 1 / -1; }
.scene > svg { display: block; width: 100%; pointer-events: none; }
.standing { animation: appear 0.5s; }

.socket {
  fill: none;
  stroke: #fff4d6;
  stroke-width: 1.5;
  stroke-linejoin: round;
  filter: drop-shadow(0 0 2.5px var(--gold));
  animation: appear 0.8s;
}

.way { fill: none; stroke: var(--gold); stroke-width: 1.6; stroke-linecap: round; stroke-dasharray: 0 5; }

.hovering {
  position: absolute;
  top: 50%;
  left: 50%;
  display: block;
  width: 22%;
  padding: 0;
  translate: -50% -50%;
  background: none;
  cursor: pointer;
}

.hovering:disabled { opacity: 1; }
.hovering span { display: block; animation: rise 0.45s ease-out, hover 2.4s 0.45s ease-in-out infinite alternate; }
.twice span { filter: drop-shadow(0 0 16px #f3c56b80); }

.verdict { padding: 0 8px; font: italic 1.08rem/1.3 var(--font-heading); text-wrap: balance; }

.label { display: grid; grid-template-columns: 100%; justify-items: center; align-content: start; }
.label h2 { padding: 0 0.6em; border-radius: 1em; font-size: 1.05rem; line-height: 1.4; letter-spacing: 0; }
.home h2 { background: var(--cream); color: var(--ink); }
.role { height: 2rem; color: var(--faded); line-height: 2rem; }
.role b { color: var(--gold); font: 600 1.6rem/2rem var(--font-heading); }
.role.long b { font-size: min(1.35rem, 5vw); }

/* A visitor's other name may take a second line, here and in a chip. Neither gets any taller, since
   that would move the tray while she's playing. */
.role:has(b) { display: flex; align-items: last baseline; gap: 0.28em; line-height: 0.95; text-align: start; }

.scale { display: flex; gap: 2px; width: min(100%, 11.5rem); margin: 0; padding: 0; list-style: none; }
.scale li { flex: 1; margin: 0; border-radius: 5px; color: var(--faded); font-size: 0.8rem; }

/* A minor key's raised note stands apart from the seven, since only V and V7 may use it. */
.scale .raised { margin-left: 4px; padding-inline: 2px; outline: 1px dashed currentColor; outline-offset: -1px; }
.scale .sounding { background: #f3c56b2e; color: var(--gold); font-weight: 700; }

.others {
  grid-column: 1 / -1;
  display: flex;
  align-items: center;
  justify-content: safe center;
  gap: 4px;
  min-height: 28px;
  margin-top: 10px;
  color: var(--faded);
  font-size: 0.82rem;
  white-space: nowrap;
  overflow-x: auto;
  scrollbar-width: thin;
  outline: none;
}

.chip {
  display: block;
  flex: 0 1 auto;
  outline-offset: -2px;
  min-height: 28px;
  padding: 0 0.5em;
  border: 1px solid var(--line);
  border-radius: 10px;
  background: #ffffff08;
  color: var(--cream);
  font-size: 0.82rem;
  font-weight: 400;
  line-height: 13px;
  white-space: normal;
}

.chip :global(span) { white-space: nowrap; }
.chip:hover { border-color: var(--gold); }

@keyframes rise { from { opacity: 0; translate: 0 70%; rotate: -25deg; scale: 0.6; } }
@keyframes hover { to { translate: 0 -6%; rotate: 3deg; } }

/* A visitor may have six chips, which need more room than the pots do. */
@media (min-width: 1240px) {
  .others { justify-self: center; width: max(100%, 660px); }
}

@media (max-width: 960px) {
  .bench { max-width: 620px; }
}

@media (max-width: 600px) {
  .bench { grid-template-columns: 1fr 1fr; }
  .label { justify-self: end; width: 42vw; }
  .scene + .label { justify-self: start; }
  .role { font-size: 0.8rem; }
  .scale { gap: 0; }
  .scale li { font-size: min(0.72rem, 3.2vw); }
  .verdict { order: 1; grid-column: 1 / -1; align-content: center; min-height: 2.6em; margin-top: 6px; }
  .others { order: 2; margin-top: 2px; }
}
