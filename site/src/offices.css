.gangway { stroke: #8f89c9; stroke-width: 14; }
.gangway.next { stroke: #fff; }
.steps { stroke: var(--panel); stroke-width: 9; stroke-dasharray: 4 1.5; }
.berth { fill: var(--panel); stroke: #8f89c9; stroke-width: 3; }

.wall { fill: #2b2758; stroke: #5b5598; stroke-width: 3; transition: fill 0.6s; }
.occupied .wall { fill: var(--cream); stroke: var(--night); }
.furniture { fill: none; stroke: #7771b3; stroke-width: 2.5; stroke-linejoin: round; opacity: 0.5; }

.workplace text { fill: var(--night); font-size: 11px; font-weight: 800; text-anchor: middle; }
.workplace.full { opacity: 0.35; transition: opacity 0.8s 1s; }
.desk { fill: #fff; stroke: var(--night); stroke-width: 1.5; }
.desk.taken { fill: var(--night); }
.tick { color: var(--night); }
.tick > circle { fill: var(--good); stroke: var(--night); stroke-width: 2.5; }
.tick :global(svg) { stroke-width: 4; }

/* Once everybody is at work, the lights come on all over the city. */
.day-begun .wall { fill: #ffe7ae; stroke: var(--night); transition-delay: 0.6s; }
.day-begun .workplace.full { opacity: 1; }
