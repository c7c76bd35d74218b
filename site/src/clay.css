.paints { position: absolute; width: 0; height: 0; }
.band { stroke: #2b140a66; stroke-width: 5; }
.slip { fill: none; stroke: #fff5e070; stroke-width: 0.8; }
.dots { stroke-width: 1.5; stroke-linecap: round; stroke-dasharray: 0 3.5; }

/* Whatever holds a pot can light its outline by setting --rim. */
.pot { --clay: oklch(0.52 0.06 var(--hue)); }
.shadow { fill: #0006; }
.bare { fill: oklch(0.31 0.038 var(--hue)); stroke: var(--rim, var(--clay)); stroke-width: 1.2; }
.cracks { fill: none; stroke: var(--clay); stroke-width: 0.7; stroke-linejoin: round; }
.handles { fill: none; stroke: var(--clay); stroke-width: 4.5; stroke-linecap: round; }
.mouth { fill: #170f0b; stroke: var(--rim, var(--clay)); stroke-width: 1.2; }
.whole { --rim: var(--gold); filter: drop-shadow(0 0 7px #f3c56b88); }
.whole .handles { stroke: var(--gold); }

.painted { stroke: #ffe2a3; stroke-width: 1; stroke-linejoin: round; }
.placed { animation: join 0.65s cubic-bezier(0.2, 0.8, 0.2, 1); }
.loose .painted { stroke: #fff6; stroke-width: 0.5; }
.broken-edge { fill: #84482c; stroke: #84482c; stroke-width: 0.6; stroke-linejoin: round; }

/* A seventh is its triad's shard, with a stud set in it. */
.mark { fill: #fff8e8; stroke: var(--ink); stroke-width: 1.4; }

.shard-name {
  fill: var(--ink);
  stroke-width: 0;
  font: 700 var(--name-size, 12px) var(--font-heading);
  text-anchor: middle;
  dominant-baseline: central;
}

/* A seventh's name may be wider than its shard, so it brings a rim of glaze to be read against. */
.shard-name.long { paint-order: stroke; stroke-width: 0.28em; stroke-linejoin: round; letter-spacing: -0.03em; }

.placed .shard-name { font-size: 10px; }
.placed [transform] .shard-name { font-size: 12px; }
.shard-icon { display: block; width: 100%; height: auto; transition: translate 0.12s, rotate 0.12s; }
:global(button:hover:enabled) .shard-icon { translate: 0 -3px; rotate: -3deg; }
:global(button:active:enabled) .shard-icon { translate: 0 2px; }

@keyframes join {
  from {
    opacity: 0.3;
    translate: calc(var(--from-x, 0px) * var(--flight, 1)) calc(var(--from-y, 0px) * var(--flight, 1));
    rotate: 40deg;
  }
}

/* This is the shard that a route asks for next. */
:global(.cue) .shard-icon { filter: drop-shadow(0 0 9px var(--gold)); animation: beckon 0.9s infinite alternate; }
:global(.cue) .painted { stroke: #fff4d6; stroke-width: 1.6; }

@keyframes beckon { to { filter: drop-shadow(0 0 3px var(--gold)); } }
