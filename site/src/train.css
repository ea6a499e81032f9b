.train { stroke: var(--night); stroke-width: 2.5; stroke-linejoin: round; }
.coupling-edge { fill: none; stroke-width: 19; }
.coupling { fill: none; stroke: #b4232f; stroke-width: 12; }
.body { fill: var(--coaster); }
.wheel, .door { fill: var(--gold); }
.door { stroke-width: 1.8; }
.seat { fill: #5d1424; stroke: #ff8a7d; }
.chevrons { fill: none; stroke: var(--cream); stroke-width: 4; stroke-linecap: round; }
