.chart {
  position: relative;
  width: 960px;
  aspect-ratio: 960 / 680;
}

.chart > :global(canvas) {
  position: absolute;
  inset: 0;
  width: 100%;
}
