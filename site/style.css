@import "stet/look";

@palette { color: #d6336c; gray: warm }

:root {
  --left-foot: #ff9ec7;
  --right-foot: #86dcff;
  --both-feet: #ffe98a;
}

main {
  --lawn: #7fbf63;
  --sidewalk: #555a68;

  position: fixed;
  inset: 0;
  overflow: hidden;
}

.scene {
  position: absolute;
  inset: 0;
  width: 100%;
  height: 100%;
  cursor: crosshair;
  outline-offset: -3px;
  touch-action: none;
  user-select: none;
}
