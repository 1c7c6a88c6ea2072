.pool { display: block; width: 100%; user-select: none }

.placed { transition: transform 650ms ease-in-out }
.facing { transform: scale(1.1); transition: transform 350ms }
.facing.left { transform: scale(-1.1, 1.1) }
.shadow { fill: #17434a; opacity: 0.18 }

text { fill: #12333a; text-anchor: middle }
.name { font: 700 20px var(--font-heading) }
.home { font-size: 16px }
