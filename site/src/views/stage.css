canvas {
  position: absolute;
  inset: 0;
  width: 100%;
  height: 100%;
}

/* A finger on the demo still scrolls the page. */
.is-played { touch-action: none }

.can-point { cursor: crosshair }
.can-grab { cursor: grab }
.is-holding { cursor: grabbing }
.can-wet { cursor: cell }
