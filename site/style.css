@import "stet/look";
@palette { color: #f0b545; gray: cool }

html, body { margin: 0; height: 100%; overflow: hidden; background: #0d1428; }
main { display: grid; height: 100dvh; }

.stage { position: relative; min-width: 0; min-height: 0; }
.stage canvas { position: absolute; inset: 0; width: 100%; height: 100%; touch-action: none; }
.notice { position: absolute; inset: 40% 1rem auto; text-align: center; }
