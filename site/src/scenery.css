path { stroke-linecap: round; stroke-linejoin: round }

.grains { stroke: #6d6a3f; stroke-width: 2.5; opacity: 0.16 }
.ripple { fill: none; stroke: #4d7d6a; stroke-width: 2; opacity: 0.1 }
.glints { fill: none; stroke: white; stroke-width: 5; opacity: 0.22; animation: drift 7s ease-in-out infinite alternate }
.shallows { fill: none; stroke: #e6fbf5; stroke-width: 16; opacity: 0.45 }
.shore { fill: #39505c }
.rock { fill: #526a76; stroke: #2b3e48; stroke-width: 2.5 }
.rock-top { fill: #718a94 }
.barnacles { stroke: #e9e2cf; stroke-width: 6 }
.starfish { fill: #f4805a; stroke: #f4805a; stroke-width: 6 }
.weed { fill: #2f8a62; animation: sway 4s ease-in-out infinite alternate }
.wave { fill: #5cc3d0b8; stroke: white; stroke-width: 22; animation: sweep 1500ms ease-out forwards }

.storm { animation: gather 700ms }
.gloom { fill: #101c33; opacity: 0.5 }
.clouds { fill: #27324a }
.rain { stroke: #dcecff; stroke-width: 3; opacity: 0.7 }
.downpour { animation: pour 350ms linear infinite }
.lightning { fill: var(--gold); stroke: white; stroke-width: 3; animation: strike 2200ms infinite }

@keyframes gather { from { opacity: 0 } }
@keyframes pour { to { transform: translate(-90px, 120px) } }
@keyframes strike { 0%, 35%, 80%, 100% { opacity: 0 } 40%, 55% { opacity: 1 } }
@keyframes sweep { to { transform: translateX(1760px) } }
@keyframes drift { to { transform: translate(22px, 8px) } }
@keyframes sway { from { transform: skewX(-7deg) } to { transform: skewX(7deg) } }
