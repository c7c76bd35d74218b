.tray {
  grid-area: tray;
  position: relative;
  padding: 10px 16px 8px;
  border: 1px solid var(--line);
  border-radius: 16px;
  background: linear-gradient(#1c1410, #2b1f18);
  box-shadow: inset 0 4px 14px #0008;
}

h2 { width: fit-content; margin: 0 0 2px; color: var(--faded); font: 400 0.82rem/1.5 var(--font-sans); }
.nearby { display: grid; grid-template-columns: repeat(2, minmax(0, 1fr)); gap: 16px; }
.own, .through { container-type: inline-size; }
.shards { display: grid; align-items: start; grid-template-columns: repeat(7, minmax(0, 1fr)); }
.shards:has(> :nth-child(8)) { grid-template-columns: repeat(8, minmax(0, 1fr)); }
.through { display: grid; padding-left: 16px; border-left: 1px dashed var(--line); outline: none; }
.through h2 { color: var(--gold); }
.through .shard { animation: appear 0.4s; }
.through p { place-self: center; max-width: 19rem; margin: 0; color: var(--faded); text-align: center; }

.shard {
  position: relative;
  display: grid;
  grid-template-columns: minmax(0, 82px);
  justify-content: center;
  justify-items: center;
  gap: 0;
  padding: 0 0 2px;
  border-radius: 10px;
  background: none;
  line-height: 1.2;
  white-space: nowrap;
  cursor: pointer;
  touch-action: manipulation;
}

.numeral { font: 600 0.95rem/1.2 var(--font-heading); }
.shortcut { position: absolute; top: 0; left: 2px; color: #9a8571; font-size: 0.7rem; }
.notes { color: var(--faded); font-size: 0.75rem; word-spacing: 0.15em; white-space: normal; text-align: center; text-wrap: balance; }
.sevenths .numeral { font-size: min(0.95rem, 3.3cqw); line-height: 1.14rem; }
.sevenths .notes { font-size: 0.7rem; word-spacing: 0; }

/* A row keeps its height whether it has seven shards or eight, so the tray stays still as she plays. */
.shards :global(.shard-icon) { max-height: 10.1cqw; }

@container (max-width: 560px) {
  .shard { --name-size: 14.5px; }
  .notes { font-size: 0.66rem; word-spacing: 0; }
  .sevenths .notes { min-height: 2lh; padding-inline: 1.5px; font-size: min(0.7rem, 3cqw); line-height: 1.1; }
}

.everything { display: grid; grid-template-columns: repeat(12, minmax(54px, 1fr)); overflow: auto hidden; }
.everything .shard { grid-template-columns: minmax(0, 62px); padding: 0; }
.everything .shard:not(.foreign) { border-radius: 0; background: #f3c56b22; }
.foreign:not(:hover, :focus-visible) { opacity: 0.85; }

.controls { position: absolute; top: 5px; right: 12px; z-index: 1; display: flex; align-items: center; gap: 12px; }
.controls label { display: flex; align-items: center; gap: 5px; min-height: 26px; font-size: 0.8rem; font-weight: 400; }
.controls input { margin: 0 2px 0 0; }
.spare { display: grid; grid-template-columns: auto 44px; --name-size: 16px; gap: 2px; height: 26px; min-height: 0; padding: 0; align-content: center; color: var(--gold); font-size: 0.8rem; }
.drawers { gap: 2px; border: 0; box-shadow: none; }
.drawers :global([role="tab"]) { min-height: 26px; margin: 0; padding: 0 10px; border: 0; border-radius: 1em; box-shadow: none; font-size: 0.8rem; }
.drawers :global([aria-selected="true"]) { background: #ffffff1a; }
.tray :global([role="tabpanel"]) { margin: 0; padding: 0; }

/* The right half has no room for all the controls beside its heading, so the switch goes left. */
@media (min-width: 761px) and (max-width: 1200px) {
  .controls { left: 12px; display: grid; grid-template-columns: 1fr auto 50%; justify-items: end; }
  .controls label { grid-column: 2; }
  .nearby .shard { padding-top: 8px; }
}

/* Four rows of sevenths take the room of three rows of triads, where there's no more to be had. */
@media (min-width: 961px) and (max-height: 860px) {
  .sevenths .everything .shard { grid-template-columns: minmax(0, 45px); --name-size: 15.5px; }
}

@media (max-height: 760px) {
  .tray { padding-block: 6px 2px; }
  .nearby .shard { grid-template-columns: minmax(0, 68px); }
}

/* The tray stays under her thumbs while the pots scroll by, unless it would hide most of them. */
@media (max-width: 960px) and (min-height: 560px) {
  .tray { position: sticky; bottom: 0; z-index: 2; margin-inline: -10px; border-radius: 16px 16px 0 0; }

  /* A control that gets the focus is scrolled clear of the tray, which is never this tall. */
  :global(.studio > :not(.tray) :is(button, [tabindex="0"])) { scroll-margin-bottom: 18rem; }
}

@media (max-width: 760px) {
  .tray { padding-inline: 8px; }
  .nearby { grid-template-columns: 100%; gap: 4px; }
  .through { min-height: 100px; padding: 4px 0 0; border-top: 1px dashed var(--line); border-left: 0; }
  .sevenths .through { min-height: 116px; }
  .everything { --name-size: 14px; }
  .controls { right: 6px; gap: 6px; }
  .drawers :global([role="tab"]) { padding-inline: 7px; }

  /* The heading has what room the controls leave, and gives that up to the spare lit shard. */
  .tray h2:not(.through h2) { display: flex; align-items: center; width: calc(100% - 212px); height: 24px; margin-top: -4px; line-height: 1; }
  .tray:has(.spare) h2:not(.through h2) { visibility: hidden; }
  .shortcut { display: none; }
}
