svg { display: block; max-width: 100%; height: 1em; overflow: visible }

path {
  fill: none;
  stroke: currentColor;
  stroke-width: 1.35;
  stroke-linecap: round;
  stroke-linejoin: round;
  stroke-dasharray: 1 2;
  animation: write 180ms linear backwards;
}

@keyframes write { from { stroke-dashoffset: 1.1 } }
