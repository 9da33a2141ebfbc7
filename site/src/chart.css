.chart { display: block; width: 100%; max-width: 19rem; margin: 0 auto }
.arrow { fill: none; stroke: var(--note); stroke-linecap: round }
.arrow:not(.expected) { stroke-dasharray: 1 6; opacity: 0.45 }
.tip, .note { fill: var(--note); stroke: none }
text { fill: var(--earth); font: 700 17px var(--font-heading); text-anchor: middle }
