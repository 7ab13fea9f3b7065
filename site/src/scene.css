svg {
  display: block;
  width: 100%;
  height: 100%;
  user-select: none;
  -webkit-user-select: none;
}

.supply { fill: none; stroke-width: 11; stroke-linejoin: round }
.supply.cold { stroke: #3580b8 }
.supply.hot { stroke: #c94f30 }
