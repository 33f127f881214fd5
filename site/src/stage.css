svg {
  display: block;
  width: 100%;
  overflow: visible;
  border-radius: 20px;
  cursor: ew-resize;
  touch-action: pan-y pinch-zoom;
  user-select: none;
  -webkit-user-select: none;
  -webkit-tap-highlight-color: transparent;
}
