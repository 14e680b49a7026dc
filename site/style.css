@import "stet/look";
@palette { color: #8a5a1c; gray: warm }

body { margin: 0; background: #0b1517; }
main { display: grid; height: 100dvh; }

.stage { position: relative; min-width: 0; overflow: hidden; }
.stage canvas { position: absolute; inset: 0; width: 100%; height: 100%; touch-action: none; }
.stage .alert { position: absolute; inset: 45% 15% auto; }
