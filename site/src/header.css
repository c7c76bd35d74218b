header { grid-area: header; display: flex; flex-wrap: wrap; align-items: center; gap: 6px 18px; }
hgroup { margin-right: auto; }
h1 { margin: 0; font-size: 1.7rem; font-weight: 400; line-height: 1.1; letter-spacing: 0; }
em { color: var(--gold); }
p { margin: 0; color: var(--faded); font-size: 0.82rem; }

/* These reach the key pickers too, which another file draws. */
header :global(label) { display: flex; align-items: center; gap: 8px; color: var(--faded); font-weight: 400; white-space: nowrap; }
header :global(select) { width: auto; border-color: #705442; background-color: #261b15; color: var(--cream); }

@media (max-height: 760px) {
  p { display: none; }
}

@media (max-width: 1100px) {
  header :global(label) { display: grid; gap: 0; font-size: 0.75rem; }
}

@media (max-width: 760px) {
  header { position: relative; display: grid; grid-template-columns: 5fr 6fr 7fr; gap: 6px; }
  hgroup { grid-column: 1 / -1; }
  header :global(select) { width: 100%; min-width: 0; }
  header :global(.help) { position: absolute; top: 0; right: 0; }
}
