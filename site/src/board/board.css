svg {
  display: block;
  width: 100%;
  cursor: pointer;
  touch-action: pinch-zoom;
  -webkit-user-select: none;
  user-select: none;
  -webkit-tap-highlight-color: transparent;
}

.hovered {
  stroke: #8a4a1e80;
  stroke-width: 12;
}
