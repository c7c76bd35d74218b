.route {
  grid-area: route;
  display: grid;
  align-content: center;
  min-height: 170px;
  margin-bottom: 4px;
  padding: 8px 16px;
  border: 1px solid var(--line);
  border-radius: 16px;
  background: #ffffff06;
  outline: none;
}

header { display: flex; align-items: center; gap: 6px; }
hgroup { display: flex; flex: 1; flex-wrap: wrap; align-items: baseline; gap: 0 12px; }
h2 { margin: 0; font-size: 1.25rem; font-weight: 400; letter-spacing: 0; }
p { margin: 0; color: var(--faded); font-size: 0.85rem; }
small { color: var(--faded); font-size: 0.78rem; line-height: 1.3; }
b, .arrived { color: var(--gold); }

.suggestions { display: grid; grid-template-columns: repeat(4, 1fr); gap: 8px; margin-top: 12px; }
.suggestion { display: grid; gap: 0; padding: 8px 12px; border: 1px solid var(--line); border-radius: 10px; cursor: pointer; }
.suggestion:hover { border-color: var(--gold); }
.suggestion b { font: 1.15rem/1.3 var(--font-heading); }

ol { display: flex; justify-content: center; margin: 8px 0 0; padding: 0; list-style: none; }
li { position: relative; flex: 0 1 150px; min-width: 0; margin: 0; }

li + li::before {
  content: "";
  position: absolute;
  top: 31px;
  left: -16%;
  width: 32%;
  border-top: 2px dotted var(--gold);
  opacity: 0.6;
}

.done + li::before { border-top-style: solid; opacity: 1; }
.step { display: grid; grid-template-columns: 100%; justify-items: center; gap: 0; width: 100%; padding: 0; background: none; text-align: center; cursor: pointer; }
.step:disabled { opacity: 1; }
.piece { position: relative; width: min(76px, 85%); }

.turn-down { display: flex; width: 100%; min-height: 24px; color: var(--gold); font-size: 0.78rem; text-align: center; }
.dead-end { color: var(--cream); font-size: 0.78rem; line-height: 1.3; text-align: center; }

.done .piece::after {
  content: "✓";
  position: absolute;
  top: 0;
  right: 0;
  width: 18px;
  border-radius: 50%;
  background: var(--gold);
  color: var(--ink);
  font: 700 11px/18px var(--font-sans);
}

@media (max-height: 760px) {
  .route { min-height: 128px; padding-block: 4px; }
  ol { margin: 0; }
  li + li::before { top: 22px; }
  .piece { width: 56px; }
}

@media (max-width: 960px), (pointer: coarse) {
  .turn-down { min-height: 44px; }
}

@media (max-width: 600px) {
  .route { padding: 10px; }
  .suggestions { grid-template-columns: 1fr 1fr; }

  /* The steps stay in one row, since one that wrapped would look like another way for a pivot. */
  ol { margin-inline: -8px; }
  li { padding-inline: 4px; }
  li + li::before { top: 26px; left: -12%; width: 24%; }
  .piece { width: min(64px, 80%); }
  .step small { margin-top: 3px; font-size: 0.74rem; line-height: 1.15; }
}
