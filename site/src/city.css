.day { fill: url(#day); transition: opacity 2s; }
.sun { fill: #fff4cf; transition: translate 2s; }
.cloud { fill: #fff; opacity: 0.28; }
.far { fill: #8e6fb0; opacity: 0.3; }
.near { fill: #62549c; opacity: 0.55; }
.panes { stroke: #fff; stroke-width: 12; stroke-dasharray: 8 10; opacity: 0.06; }
.panes.lit { stroke: #ffd88a; opacity: 0.16; }
.sunlit { stroke: #ffc9a8; stroke-width: 4; opacity: 0.22; }
.street { fill: var(--night); }
.paper { fill: var(--blueprint); opacity: 0.86; }
.ruling { stroke: var(--pencil); stroke-width: 1.2; opacity: 0.3; }
