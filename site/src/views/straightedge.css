.straightedge {
  fill: var(--plant);
  fill-opacity: 0.1;
  stroke: var(--plant);
  stroke-width: 0.5;
}
