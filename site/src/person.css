.person { stroke: var(--night); stroke-width: 1.8; stroke-linecap: round; stroke-linejoin: round; }
.legs { fill: none; stroke-width: 4; }
.hair { stroke-width: 1; }
.eyes { stroke-width: 2.2; }
.mouth { fill: var(--night); stroke: none; }
.arm { rotate: -14deg; transition: rotate 0.25s; }
.cheering .arm { rotate: -152deg; }
.logo { color: var(--night); }
.logo :global(svg) { stroke-width: 2.6; }
