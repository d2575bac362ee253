@import "stet/look";
@palette { color: #d9a04a }

html, body { margin: 0; height: 100%; overflow: hidden; background: #06140f; }
canvas { position: fixed; inset: 0; width: 100%; height: 100%; touch-action: none; cursor: pointer; }
canvas.can-grip { cursor: grab; }
canvas.gripping { cursor: grabbing; }
.notice { position: fixed; inset: 45% 1rem auto; text-align: center; }
