.train { stroke: var(--night); stroke-width: 2.5; stroke-linejoin: round; }
.coupling-edge { fill: none; stroke-width: 19; }
.coupling { fill: none; stroke: #b4232f; stroke-width: 12; }
.body { fill: var(--coaster); }
.wheel, .door { fill: var(--gold); }
.door { stroke-width: 1.8; transition: translate 0.2s; }
.open .door { translate: 12px 0; }
.seat { fill: #5d1424; stroke: #ff8a7d; }
.chevrons { fill: none; stroke: var(--cream); stroke-width: 4; stroke-linecap: round; }

/* A train that's only where the plan would leave it is drawn in pencil. */
.planned :is(.body, .wheel, .door) { fill: var(--pencil); }
.planned .coupling { stroke: var(--pencil); }
.planned .seat { fill: var(--blueprint); stroke: var(--pencil); }
.planned .chevrons { stroke: var(--night); }

.leaving { animation: step-out 1.05s 0.15s both; }
.boarding { animation: step-in 0.55s 0.6s both; }

@keyframes step-out {
  25% { translate: calc(var(--x) / 2) calc(var(--y) / 2 - 30px); }
  50%, 80% { translate: calc(var(--x) - 20px) var(--y); opacity: 1; }
  65% { translate: calc(var(--x) - 20px) calc(var(--y) - 9px); }
  100% { translate: calc(var(--x) - 20px) var(--y); opacity: 0; }
}

@keyframes step-in {
  0% { translate: calc(var(--x) + 24px) var(--y); }
  55% { translate: calc(var(--x) / 2) calc(var(--y) / 2 - 30px); }
}

@media (prefers-reduced-motion: reduce) {
  .leaving, .boarding { animation-duration: 0s; }
}
