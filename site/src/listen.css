.listen { min-width: 9.5em; border-color: #705442; background: #ffffff08; color: var(--gold); }
.listen:hover:enabled { border-color: var(--gold); }
