@import "stet/look";

@palette { color: #e0a458; gray: warm }

html, body { margin: 0; height: 100%; overflow: hidden; background: #21140f; }
canvas { position: fixed; inset: 0; width: 100%; height: 100%; touch-action: none; }
.no-gpu { position: fixed; top: 40%; left: 50%; translate: -50%; }
