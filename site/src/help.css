.help { width: 52rem; }
ul { display: grid; gap: 8px; padding: 0; color: var(--dim); list-style: none; }
strong { color: var(--cream); }
.help :global(dl.shortcuts) { display: block; columns: 14rem; }
.help :global(dl.shortcuts > *) { break-inside: avoid; }

/* The button has the focus. If it were out of view, a small screen would open at the end. */
footer { position: sticky; bottom: 0; background: var(--night); box-shadow: 0 16px 0 24px var(--night); }
