.help { width: 38rem; }
ul { display: grid; gap: 8px; padding: 0; color: var(--dim); list-style: none; }
strong { color: var(--cream); }
