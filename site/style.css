@import "stet/look";

@palette { color: #e8b04a }

body { margin: 0; background: #14101d; }

.game { display: grid; grid-template-columns: 1fr 500px; height: 100dvh; }

.picture { position: relative; overflow: hidden; }
.picture canvas { position: absolute; inset: 0; width: 100%; height: 100%; }

/* Light that has crossed a church has soft edges. */
.layer-floor { filter: blur(1.3px); }
