.shelf { grid-area: song; display: flex; align-items: center; gap: 4px 14px; min-width: 0; }

.song {
  position: relative;
  display: flex;
  flex: 1;
  align-items: center;
  gap: 14px;
  min-width: 0;
  height: 54px;
  overflow: auto hidden;
  scrollbar-width: thin;
}

p { margin: 0; color: var(--faded); }
.passage { display: flex; flex: none; align-items: center; gap: 4px; }

.heading {
  position: sticky;
  left: 0;
  display: grid;
  place-content: center;
  min-height: 40px;
  padding: 0 8px;
  border-radius: 8px;
  background: var(--ink);
  white-space: nowrap;
}

h2 { margin: 0; font: italic 400 0.95rem/1.2 var(--font-heading); }
.heading button { min-height: 24px; color: var(--gold); font-size: 0.72rem; }

ol { display: flex; gap: 4px; margin: 0; padding: 0; list-style: none; }
li { display: grid; min-width: 42px; margin: 0; padding: 2px 7px; border: 1px solid var(--line); border-radius: 8px; text-align: center; white-space: nowrap; }
b { font: 600 0.95rem/1.2 var(--font-heading); }
small { color: var(--faded); font-size: 0.72rem; line-height: 1.2; }
.turning { border-color: var(--gold); }
.turning small { color: var(--gold); }

/* A line above the buttons is kept for the notice, so that it covers nothing and moves nothing. */
.tools { position: relative; display: flex; flex-wrap: wrap; align-self: start; justify-content: center; padding-top: 1rem; }
.notice { position: absolute; inset: 0 0 auto; color: var(--gold); font-size: 0.85rem; line-height: 1rem; text-align: center; }

/* During playback the chart has one place to snap to, so it follows the chord that's sounding. */
.song:has([aria-current="true"]) { scroll-snap-type: x mandatory; }
[aria-current="true"] { background: #f3c56b38; scroll-snap-align: center; }

@media (max-width: 760px) {
  .shelf { flex-wrap: wrap; justify-content: center; }
  .song { flex-basis: 100%; }
  .tools { flex: 1; justify-content: space-evenly; }
  .tools .ghost { gap: 3px; padding-inline: 4px; }
}
