main { display: flex; flex-direction: column; height: 100dvh; background: var(--night); color: var(--cream); }
header { display: flex; align-items: center; gap: 6px 20px; padding: 8px 20px; }
h1 { margin: 0; color: var(--gold); font-size: 1.25rem; font-style: italic; font-weight: 900; }
.stage { position: relative; flex: 1; min-height: 240px; overflow: hidden; }

.score { display: flex; gap: 22px; margin: 0 0 0 auto; text-align: center; white-space: nowrap; }
.score dt { color: var(--dim); font-size: 0.68rem; letter-spacing: 0.1em; text-transform: uppercase; }
.score dd { margin: 0; font-size: 1.15rem; font-weight: 800; line-height: 1.1; }
