.emblem { flex: none; width: var(--emblem, 1.3em); height: auto; stroke-linejoin: round; }

.gold { --light: #ffe9a8; --metal: #f2bd3f; --dark: #8a5a0c; --ribbon: #b3243c; }
.silver { --light: #f6f8fc; --metal: #b9c3d3; --dark: #4f5a70; --ribbon: #2f58b8; }
.bronze { --light: #e6a673; --metal: #b8713c; --dark: #5c3015; --ribbon: #27805a; }

.wax { fill: var(--metal); stroke: var(--light); stroke-width: 2; }
.face { fill: var(--light); stroke: var(--dark); stroke-width: 2; }
.beads { fill: none; stroke: var(--dark); stroke-width: 2.4; stroke-linecap: round; stroke-dasharray: 0 5.934; }
.mark { fill: var(--dark); }
.ribbon { fill: var(--ribbon); stroke: var(--night); stroke-width: 1.5; }

.presented { filter: drop-shadow(0 0 0.7rem color-mix(in srgb, var(--metal) 45%, transparent)); }

@media (prefers-reduced-motion: no-preference) {
  .presented { animation: stamp 0.6s 0.2s cubic-bezier(0.3, 1.4, 0.6, 1) backwards; }
}

@keyframes stamp { from { opacity: 0; scale: 1.7; rotate: -18deg; } }
