.weight-light { --coat: #fffaf0; --marks: #eab9a6; --edge: #96796a }
.weight-medium { --coat: #eebb6c; --marks: #c47a35; --edge: #74481f }
.weight-heavy { --coat: #5b6384; --marks: #3d4360; --edge: #23263a }

.shell-art, .crab-art { stroke-linecap: round; stroke-linejoin: round }

.whorl { fill: var(--coat); stroke: var(--edge); stroke-width: 2.5 }
.bands, .speckles { fill: none; stroke: var(--marks); stroke-width: 6 }
.lip { fill: #ffd9c9; stroke: var(--edge); stroke-width: 2 }
.mouth { fill: #38222b }

.crab-art { fill: #2a1c22 }
.body { fill: currentColor; stroke: #42242a; stroke-width: 1.6 }
.legs, .stalks { fill: none; stroke: currentColor; stroke-width: 3.4 }
.outline { fill: none; stroke: #42242a; stroke-width: 6.4 }
.feelers, .smile { fill: none; stroke: #42242a; stroke-width: 1.4 }
.eye { fill: white; stroke: #42242a; stroke-width: 1.5 }

.eyes, .claw, .legs { transform-box: fill-box }
.eyes { transform-origin: center; animation: blink 5s var(--phase, 0s) infinite }
.claw { transform-origin: left center; animation: var(--claw-motion, none) }
.legs { transform-origin: top; animation: var(--leg-motion, none) }

@keyframes blink {
  0%, 95%, 100% { transform: none }
  97.5% { transform: scaleY(0.15) }
}
