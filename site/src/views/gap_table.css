svg { display: inline-block; width: 12rem; height: 1.5rem; vertical-align: middle }
line { stroke: var(--input); vector-effect: non-scaling-stroke }
.tolerance { fill: var(--leaf-tint) }
.fit-inside .gap { fill: var(--leaf-ink) }
.fit-unsure .gap { fill: var(--warning-mark) }
.fit-outside .gap { fill: var(--destructive) }
