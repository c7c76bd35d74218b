header { grid-area: header; display: flex; flex-wrap: wrap; align-items: center; gap: 6px 18px; }
hgroup { margin-right: auto; }
h1 { margin: 0; font-size: 1.7rem; font-weight: 400; line-height: 1.1; letter-spacing: 0; }
em { color: var(--gold); }
p { margin: 0; color: var(--faded); font-size: 0.82rem; }
label { display: flex; align-items: center; gap: 8px; color: var(--faded); font-weight: 400; white-space: nowrap; }
select { width: auto; border-color: #705442; background-color: #261b15; color: var(--cream); }
