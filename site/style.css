@import "stet/look";

@palette { color: #e9b85f }

body { margin: 0; overflow: hidden; background: #090d2c }
main { position: fixed; inset: 0 }
canvas { position: absolute; inset: 0; width: 100%; height: 100%; touch-action: none }
