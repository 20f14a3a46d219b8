/* With a finger on the picture too, the browser would otherwise take a tap for the start of a pinch. */
button { touch-action: none; }
