.stage {
  position: relative;
  overflow: hidden;
  border-radius: 1.25rem;
  background: #ecf1fa;
  cursor: crosshair;
  touch-action: none;
}

canvas {
  position: absolute;
  inset: 0;
  width: 100%;
  height: 100%;
}
