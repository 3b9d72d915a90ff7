@import "stet/look";

@palette { color: #ff4fa8 }

html, body { height: 100%; margin: 0; overflow: hidden; background: #0a0820; }

main { position: fixed; inset: 0; user-select: none; -webkit-user-select: none; }

canvas { display: block; width: 100%; height: 100%; touch-action: none; }
canvas.can-pinch { cursor: grab; }
canvas.can-reel { cursor: pointer; }
canvas.pinching { cursor: grabbing; }
