.sky, .earth { position: absolute; inset: 0; z-index: -1; width: 100%; height: 100%; stroke-linecap: round }
.sky { background: linear-gradient(#0d1030, #2c2f66) }
.star { fill: #fff6e0; animation: twinkle 6s calc(var(--place) * -0.83s) ease-in-out infinite }
.moon { transform: translate(900px, 84px) scale(0.85) }
.crater { fill: #f0e0b2 }
.topsoil { fill: var(--earth) }

.wall { fill: #241b2e; stroke: #2f1f1c; stroke-width: 22 }
.glow { transition: opacity 3s }
.root { fill: none; stroke: #6b4930; stroke-width: 3.5; vector-effect: non-scaling-stroke }
.root.thick { stroke-width: 8 }

@keyframes twinkle { 50% { opacity: 0.25 } }
