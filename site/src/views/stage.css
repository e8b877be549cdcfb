/* What floats over the picture is placed by these lengths. The door's radius includes its frame. */
.stage {
  --centimeter: min(100cqw / var(--view-width), 100cqh / var(--view-height));
  --door-radius: calc(208 * var(--centimeter));
  position: relative;
  container-type: size;
  border-block: 2px solid var(--brass);
}

.backdrop, #stage { position: absolute; inset: 0; width: 100%; height: 100%; will-change: transform }

#stage {
  touch-action: none;
  -webkit-user-select: none;
  user-select: none;
}

.handle { fill: transparent; cursor: grab }
.grabbing, .grabbing .handle, .tugging, .tugging .handle, .sliding, .sliding .handle { cursor: grabbing }

.meeting-point { fill: #ffd21f33; stroke: #e8a500; stroke-width: 4; stroke-dasharray: 8 4.57 }
