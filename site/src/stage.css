.stage {
  overflow: hidden;
  border-radius: 14px;
  cursor: pointer;
  touch-action: pan-y pinch-zoom;
  user-select: none;
  -webkit-tap-highlight-color: transparent;
}

.stage:focus-visible {
  outline: 2px solid #ffcb5c66;
  outline-offset: 3px;
}

.stage[aria-disabled=true] { cursor: default }

svg {
  display: block;
  width: 100%;
}
