.wheel {
  grid-area: wheel;
  position: relative;
  container-type: inline-size;
  place-self: center;
  width: 100%;
  aspect-ratio: 1;
}

.dial { position: absolute; inset: 0; width: 100%; height: 100%; }
.wheel-head { fill: #ffffff05; stroke: var(--line); }
.groove { fill: none; stroke: #ffffff0b; }
.hint { fill: var(--faded); font: italic 21px var(--font-heading); text-anchor: middle; }

.thread {
  stroke: var(--cream);
  stroke-opacity: 0.2;
  stroke-dasharray: 1;
  animation: draw 0.5s ease-out;
}

.key {
  --flight: 1.5;
  position: absolute;
  display: grid;
  grid-template-columns: 100%;
  justify-items: center;
  gap: 0;
  width: 11.5%;
  padding: 0;
  translate: -50% -50%;
  border-radius: 12px;
  background: none;
  color: var(--faded);
  cursor: pointer;
}

.key.minor { --flight: 2; width: 8.6%; }
.key svg { width: 100%; height: auto; pointer-events: none; transition: scale 0.2s; }
.key:hover { --rim: var(--cream); color: var(--cream); }
.key:hover svg { scale: 1.08; }

.name {
  padding: 0 0.5em;
  border-radius: 1em;
  font-size: max(9px, 2cqw);
  line-height: 1.4;
  white-space: nowrap;
}

.minor .name { font-size: max(8.5px, 1.8cqw); }
.on-route { --rim: var(--gold); color: var(--gold); }
.on-route svg { filter: drop-shadow(0 0 6px #f3c56b90); }
.on-route .name { background: var(--ink); font-weight: 600; }
.home { --rim: var(--cream); }
.home .name { background: var(--cream); color: var(--ink); font-weight: 600; }

/* It sits at its pot's foot, where no other pot's name comes, and stands out further as the wheel
   has more room. */
.numeral {
  position: absolute;
  grid-row: 1 / 2;
  right: calc(12px - 4cqw);
  bottom: 1px;
  min-width: 1.5em;
  padding: 0 0.3em;
  border: 1px solid var(--faded);
  border-radius: 1em;
  background: var(--ink);
  color: var(--cream);
  font: 600 max(9px, 2.1cqw) / 1.2 var(--font-heading);
  text-align: center;
  white-space: nowrap;
}

/* A seventh's numeral may be as wide as its pot, so it's set tight. */
.numeral.long { padding-inline: 0.12em; border-radius: 0.5em; letter-spacing: -0.04em; }

@container (max-width: 350px) {
  .minor .numeral.long { padding-inline: 0; border: 0; font-size: 8.5px; }
}

.leg {
  fill: none;
  stroke: var(--gold);
  stroke-width: 3;
  stroke-linejoin: round;
  stroke-dasharray: 1;
  filter: drop-shadow(0 0 6px var(--gold));
  animation: draw 0.7s ease-out;
}

.pivot {
  position: absolute;
  padding: 0 0.35em;
  translate: -50% -50%;
  border-radius: 1em;
  background: var(--gold);
  color: var(--ink);
  font: 700 max(10px, 2.4cqw) / 1.2 var(--font-heading);
  pointer-events: none;
  animation: appear 0.7s;
}

@media (max-width: 960px) {
  .wheel { max-width: 600px; }
}
