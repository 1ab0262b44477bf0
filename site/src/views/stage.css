canvas {
  position: absolute;
  inset: 0;
  width: 100%;
  height: 100%;
  touch-action: none;
}

.can-point { cursor: crosshair }
.can-grab { cursor: grab }
.is-holding { cursor: grabbing }
.can-wet { cursor: cell }
