.tray {
  grid-area: tray;
  position: relative;
  padding: 10px 16px 8px;
  border: 1px solid var(--line);
  border-radius: 16px;
  background: linear-gradient(#1c1410, #2b1f18);
  box-shadow: inset 0 4px 14px #0008;
}

h2 { margin: 0 0 2px; color: var(--faded); font: 400 0.82rem/1.5 var(--font-sans); }
.nearby { display: grid; grid-template-columns: repeat(2, minmax(0, 1fr)); gap: 16px; }
.shards { display: grid; grid-template-columns: repeat(7, minmax(0, 1fr)); }
.shards:has(> :nth-child(8)) { grid-template-columns: repeat(8, minmax(0, 1fr)); }
.through { display: grid; padding-left: 16px; border-left: 1px dashed var(--line); outline: none; }
.through h2 { color: var(--gold); }
.through .shard { animation: appear 0.4s; }
.through p { place-self: center; max-width: 19rem; margin: 0; color: var(--faded); text-align: center; }

.shard {
  position: relative;
  display: grid;
  grid-template-columns: minmax(0, 82px);
  justify-content: center;
  justify-items: center;
  gap: 0;
  padding: 0 0 2px;
  border-radius: 10px;
  background: none;
  line-height: 1.2;
  white-space: nowrap;
  cursor: pointer;
  touch-action: manipulation;
}

.numeral { font: 600 0.95rem/1.2 var(--font-heading); }
.shortcut { position: absolute; top: 0; left: 2px; color: #9a8571; font-size: 0.7rem; }
.notes { color: var(--faded); font-size: 0.75rem; word-spacing: 0.15em; }

.everything { display: grid; grid-template-columns: repeat(12, minmax(54px, 1fr)); overflow: auto hidden; }
.everything .shard { grid-template-columns: minmax(0, 62px); padding: 0; }
.everything .shard:not(.foreign) { border-radius: 0; background: #f3c56b22; }
.foreign:not(:hover, :focus-visible) { opacity: 0.85; }

.controls { position: absolute; top: 5px; right: 12px; z-index: 1; display: flex; align-items: center; gap: 12px; }
.controls label { display: flex; align-items: center; gap: 5px; min-height: 26px; font-size: 0.8rem; font-weight: 400; }
.controls input { margin: 0; }
.spare { display: grid; grid-template-columns: auto 44px; gap: 2px; height: 26px; min-height: 0; padding: 0; align-content: center; color: var(--gold); font-size: 0.8rem; }
.drawers { gap: 2px; border: 0; box-shadow: none; }
.drawers :global([role="tab"]) { min-height: 26px; margin: 0; padding: 0 10px; border: 0; border-radius: 1em; box-shadow: none; font-size: 0.8rem; }
.drawers :global([aria-selected="true"]) { background: #ffffff1a; }
.tray :global([role="tabpanel"]) { margin: 0; padding: 0; }

@media (max-height: 760px) {
  .tray { padding-block: 6px 2px; }
  .nearby .shard { grid-template-columns: minmax(0, 68px); }
}

/* The tray stays under her thumbs while the pots scroll by, unless it would hide most of them. */
@media (max-width: 960px) and (min-height: 560px) {
  .tray { position: sticky; bottom: 0; z-index: 2; margin-inline: -10px; border-radius: 16px 16px 0 0; }

  /* A control that gets the focus is scrolled clear of the tray, which is never this tall. */
  :global(.studio > :not(.tray) :is(button, [tabindex="0"])) { scroll-margin-bottom: 15rem; }
}

@media (max-width: 760px) {
  .tray { padding-inline: 8px; }
  .nearby { grid-template-columns: 100%; gap: 4px; }
  .through { min-height: 100px; padding: 4px 0 0; border-top: 1px dashed var(--line); border-left: 0; }
  .notes { font-size: 0.62rem; word-spacing: 0; }
  .shortcut { display: none; }
}
