text { font-weight: 800; text-anchor: middle; }

.ghost-car > rect { fill: var(--panel); stroke: #fff; stroke-width: 3; stroke-dasharray: 7 5; }
.rider { transform: translateY(-7px) scale(0.9); }
.rolling-back .rider { opacity: 0.8; }
.rolling-back .ghost-car > rect { fill-opacity: 0.25; stroke: var(--bad); }

/* A car shows through an outline, whose rider sits in it. An edge sets the dashes off its paint. */
.over-car > rect { fill: none; }
.over-car :global(.legs) { display: none; }
.ghost-edge { fill: none; stroke: var(--night); stroke-width: 4.5; }

.marker { cursor: pointer; transition: transform 0.15s; }
.marker circle { fill: var(--cream); stroke: var(--night); stroke-width: 2.5; }
.marker text { fill: var(--night); font-size: 17px; }
.marker:hover circle, .marker.chosen circle { fill: var(--gold); }
.marker.weak circle { fill: var(--bad); }
.marker.lowered { transform: translateY(19px) scale(0.88); }
.marker .reach { opacity: 0; }

.ghost, .stop, .turn-back { pointer-events: none; }
.frame { fill: none; stroke: #fff; stroke-width: 2; opacity: 0.5; }
.frame.served { stroke: var(--good); stroke-width: 5; opacity: 1; }
.tag rect { fill: var(--good); stroke: var(--night); stroke-width: 2.5; }
.tag text { fill: var(--night); font-size: 13px; }
.refused rect { fill: var(--bad); }

.turn-back { color: var(--night); }
.turn-back > circle { fill: var(--bad); stroke: var(--night); stroke-width: 3; }
