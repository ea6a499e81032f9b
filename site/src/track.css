path { fill: none; }
.main-line { color: var(--cream); }
.branch, .switch { color: var(--branch); }

.closed { opacity: 0.6; }

.edge { stroke: var(--night); stroke-width: 18; }
.rails { stroke: currentColor; stroke-width: 14; }
.bed { stroke: var(--night); stroke-width: 7; }
.ties { stroke: currentColor; stroke-width: 8; stroke-dasharray: 2.6 9; }

.posts, .rungs { stroke: #c9c2f2; opacity: 0.2; }
.posts { stroke-width: 1.5; }
.rungs { stroke-width: 9; stroke-dasharray: 1.5 14; }

.points { stroke-width: 3; stroke-linejoin: round; cursor: pointer; }
.reach { pointer-events: all; }
.switch { stroke: var(--night); }
.switch .plate { fill: currentColor; }
.points:hover .plate { stroke: #fff; }

.hill { color: var(--night); }
.hill > path { stroke: var(--night); stroke-width: 4; }
.hill rect { fill: var(--gold); stroke: var(--night); stroke-width: 3; }
.hill text { fill: currentColor; font-size: 20px; font-weight: 800; text-anchor: middle; }
