#stage { position: relative; flex: 1; min-height: max(5rem, 30dvh); }

/* The zoom buttons sit under the street, where they can't cover an office. */
#stage :global(.zoomable-buttons) { bottom: -1.5rem; }
#stage :global(button) { background: var(--panel); }

.cheer {
  position: absolute;
  inset: 30% 0 auto;
  margin: 0;
  color: var(--gold);
  font-size: clamp(2rem, 5vw, 4rem);
  font-style: italic;
  font-weight: 900;
  text-align: center;
  -webkit-text-stroke: 10px var(--night);
  paint-order: stroke;
  pointer-events: none;
}

@media (prefers-reduced-motion: no-preference) {
  .cheer { animation: cheer 1.3s both; }
}

@keyframes cheer {
  0% { scale: 0.3; opacity: 0; }
  15% { scale: 1.1; }
  22%, 80% { scale: 1; opacity: 1; }
  100% { translate: 0 -30px; opacity: 0; }
}
