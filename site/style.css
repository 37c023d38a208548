@import "stet/look";

@palette { color: #f59ab3 }

:root {
  --cream: #fff6e6;
  --pink: #f9aec2;
  --mint: #9be8cf;
  --night: #0c2b2a;
  --radius: 14px;
  --font-heading: "Iowan Old Style", Georgia, "DejaVu Serif", serif;
}

body { background: var(--night) }

main {
  position: fixed;
  inset: 0;
  color: var(--cream);
  -webkit-user-select: none;
  user-select: none;
}

canvas {
  position: absolute;
  inset: 0;
  width: 100%;
  height: 100%;
  cursor: crosshair;
  touch-action: none;
  outline: none;
}
