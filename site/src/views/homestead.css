svg { --ink: light-dark(#4a2113, #120b0a); display: block; width: 100%; overflow: visible }

.solid { fill: var(--ink) }
.line { fill: none; stroke: var(--ink); stroke-width: 1.6; stroke-linecap: round }
.thin { stroke-width: .8 }
.thick { stroke-width: 2.6 }
.wall { fill: light-dark(#fbeed6, #a8927c); stroke: var(--ink); stroke-width: 1.2 }
.roof { fill: light-dark(#8b7f7a, #4d4750); stroke: var(--ink); stroke-width: 1.2; stroke-linejoin: round }
.picked .roof { fill: #b0431c }
.window { fill: var(--ink); stroke: var(--ink); transition: fill .4s }
.picked .window { fill: #ffd24d }
.leaves { fill: light-dark(#66703f, #2b3524) }
.blades { fill: none; stroke: var(--ink); stroke-width: 9; stroke-dasharray: 2 1.67; transform-origin: 43px 86px }
.sock { fill: #f07c1e; stroke: var(--ink); stroke-width: .8 }
.flood { fill: #5b9bd0 }
.panel { fill: light-dark(#2563a8, #7db4f0) }
.beam { stroke: light-dark(#2563a8, #7db4f0); stroke-width: 2.4; stroke-dasharray: .1 7; stroke-linecap: round }
.wave { fill: none; stroke: light-dark(#1b6b4e, #66cfa6); stroke-width: 2; stroke-linecap: round }
.aircraft { --ink: light-dark(#4a2113, #eab74f) }

/* The scene moves for a few seconds when a station is picked, and then rests. */
@media (prefers-reduced-motion: no-preference) {
  .beam { animation: stream .6s linear 8 }
  .wave { animation: pulse 1.2s 4 }
  .wave.outer { animation-delay: .25s }
  .aircraft { animation: fly-in 2s ease-out }
  .picked .blades { animation: turn 5s ease-out }
}
@keyframes stream { to { stroke-dashoffset: 7.1 } }
@keyframes pulse { 50% { opacity: .15 } }
@keyframes fly-in { from { translate: -110px -14px; opacity: 0 } }
@keyframes turn { to { rotate: 720deg } }
