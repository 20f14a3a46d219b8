@import "stet/look";

@palette { color: #e8b04a }

body { margin: 0; background: #14101d; }

.game { display: grid; height: 100dvh; }

.picture { position: relative; overflow: hidden; }
.picture canvas { position: absolute; inset: 0; width: 100%; height: 100%; }
