.portrait { display: block; width: 100%; max-height: 100%; overflow: visible; stroke-linecap: round; stroke-linejoin: round }

.fur { fill: var(--fur) }
.pale, .paw { fill: var(--belly) }
.pink { fill: #eba6a0 }
.cheek { fill: #f08a84; opacity: 0.5 }
.nose { fill: #b5595f }
.open-mouth { fill: #6b2b33 }
.hollow { fill: #4d331c }
.leaf { fill: var(--quilt) }
.line { fill: none; stroke: #4a2c2a; stroke-width: 1.8 }
.shut { stroke-width: 2.8 }
.whiskers { stroke: #fff6e6; stroke-width: 1; opacity: 0.6 }
.tail { fill: none; stroke: var(--fur); stroke-width: 13 }
.veins, .etching { fill: none; stroke: #fff; stroke-width: 1.5; opacity: 0.3 }
.spots { stroke: #fff; stroke-width: 3.5 }
.dimples { stroke: #98a5b8; stroke-width: 3 }
.berry { stroke: #5a3480; stroke-width: 8.5 }
.brim { fill: none; stroke: #fff6e6; stroke-width: 7 }
.straw { fill: none; stroke: #d3a35a; stroke-width: 3 }
.straw.dark { stroke: #684523 }

.head, .ear, .quilt { transition: transform 0.9s ease }
.head { transform-origin: 80px 110px; transform: translateY(calc(var(--doze) * 7px - 3px)) }
.ear.left { transform-origin: 70px 78px; transform: rotate(calc(var(--doze) * -18deg)) }
.ear.right { transform-origin: 90px 78px; transform: rotate(calc(var(--doze) * 18deg)) }
.quilt { transform-origin: 80px 162px; transform: scaleY(calc(0.5 + var(--doze) * 0.42)) }
.is-sleeping .head { transform: translate(-2px, 6px) rotate(-14deg) }
.is-sleeping .quilt { transform: scaleY(0.94) }

/* Each starts its loops at a different moment, so that the six don't move as one. */
.creature, .tail, .eye, .ear { animation-delay: calc(var(--place) * -1.37s) !important }
.creature { transform-origin: 80px 160px; animation: breathe 2.6s ease-in-out infinite }
.tail { transform-origin: 112px 146px }
.eye { animation: blink 5.3s infinite }
.is-awake .tail { animation: sway 1.9s ease-in-out infinite }
.is-humming .creature { animation: sway 3.6s ease-in-out infinite }
.is-fidgeting .creature { animation: wriggle 0.7s ease-in-out infinite }
.is-fidgeting .tail { animation: sway 0.4s ease-in-out infinite }
.is-sleeping .creature { animation-duration: 5s }
.is-stirring .ear { animation: twitch 1.6s infinite }

@keyframes breathe { 50% { transform: scale(1.015, 1.03) } }
@keyframes blink { 0%, 95%, 100% { transform: none } 97.5% { transform: scaleY(0.1) } }
@keyframes sway { 0%, 100% { transform: rotate(-4deg) } 50% { transform: rotate(4deg) } }
@keyframes twitch { 0%, 70%, 85%, 100% { rotate: 0deg } 77%, 92% { rotate: 7deg } }
@keyframes wriggle {
  0%, 100% { transform: rotate(-4deg) }
  25%, 75% { transform: translateY(-5px) }
  50% { transform: rotate(4deg) }
}
