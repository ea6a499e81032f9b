.stars { display: flex; justify-content: center; gap: 2px; color: #6a64a8; }
.stars :global(svg) { width: 1em; height: 1em; }
.earned { color: var(--gold); }
.earned :global(svg) { fill: currentColor; }

.result { width: 25rem; text-align: center; }
.result::backdrop { background: #17152f33; backdrop-filter: none; }
.result .stars { font-size: min(3.6rem, 18vw); line-height: 1; }
.result h2 { font-size: 1.7rem; }
.result footer { justify-content: center; }

@media (prefers-reduced-motion: no-preference) {
  .result .earned { animation: earn 0.5s cubic-bezier(0.3, 1.8, 0.5, 1) both; }
  .result .earned:nth-child(2) { animation-delay: 0.18s; }
  .result .earned:nth-child(3) { animation-delay: 0.36s; }
}

@keyframes earn { from { scale: 0; rotate: -90deg; } }

.picker { width: 48rem; }
.mornings { display: grid; grid-template-columns: repeat(auto-fill, minmax(min(9.5rem, max(45%, 6.5rem)), 1fr)); gap: 10px; }

.morning {
  display: grid;
  justify-content: stretch;
  justify-items: center;
  gap: 1px;
  padding: 10px 4px 6px;
  border: 2px solid transparent;
  border-radius: 12px;
  background: var(--panel);
  text-align: center;
  white-space: normal;
}

.morning:hover { border-color: var(--dim); }
.morning[aria-current="true"] { border-color: var(--gold); }
.morning small { color: var(--dim); }

.sketch { width: min(110px, 100%); height: 52px; fill: none; stroke: var(--cream); stroke-width: 30; }
.express, .scenic { stroke: var(--branch); }
