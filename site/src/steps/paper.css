.picture {
  flex: none;
  width: 4.6rem;
  height: 3.7rem;
}

.picture * {
  fill: white;
  stroke: light-dark(var(--ink), #77726a);
  stroke-width: 1.5px;
  stroke-linejoin: round;
  stroke-linecap: round;
  vector-effect: non-scaling-stroke;
}

.picture line { stroke-dasharray: 3 4 }
.picture .tint { fill: var(--yellow) }
.picture .arrow { fill: none }
.picture .spine { stroke: var(--pink); stroke-width: 5px }
.mirrored { scale: -1 1 }
