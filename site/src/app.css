main { display: flex; flex-direction: column; height: 100dvh; background: var(--night); color: var(--cream); }
header { display: flex; align-items: center; gap: 6px 20px; padding: 8px 20px; }
h1 { margin: 0; color: var(--gold); font-size: 1.25rem; font-style: italic; font-weight: 900; }
header button { flex: none; border: 0; background: var(--panel); color: inherit; font-weight: 700; }
header button:hover { filter: brightness(1.15); }
.tip { flex: 1; margin: 0; font-size: 0.9rem; line-height: 1.25; }

.score { display: flex; gap: 22px; margin: 0 0 0 auto; text-align: center; white-space: nowrap; }
.score dt { color: var(--dim); font-size: 0.68rem; letter-spacing: 0.1em; text-transform: uppercase; }
.score dd { margin: 0; font-size: 1.15rem; font-weight: 800; line-height: 1.1; }
