.pool { display: block; width: 100%; user-select: none }

.placed { transition: transform 650ms ease-in-out }
.facing { transform: scale(1.1); transition: transform 350ms }
.facing.left { transform: scale(-1.1, 1.1) }
.shadow { fill: #17434a; opacity: 0.18 }

text { fill: #12333a; text-anchor: middle }
.name { font: 700 20px var(--font-heading) }
.home { font-size: 16px }
.vacant-label { font-size: 18px; font-weight: 700 }

.landing-spot { fill: #17434a14; stroke: #17434a; stroke-width: 2; stroke-dasharray: 5 8; opacity: 0.6 }
.hovering { transform: translateY(-24px); animation: hover 1.6s ease-in-out infinite alternate }
.splash { fill: none; stroke: white; stroke-width: 6; opacity: 0; animation: splash 650ms 220ms ease-out }
.prop-landing .lift { animation: land 600ms }
.prop-leaving { opacity: 0; transition: opacity 900ms 300ms }
.prop-leaving .lift { animation: float-off 1300ms ease-in forwards }

.glow circle { fill: #ffe27a; stroke: white; stroke-width: 3; opacity: 0.6 }
.glow path { fill: white; stroke: #d99a00; stroke-width: 2; animation: twinkle 900ms infinite alternate }

.mood-busy { --leg-motion: scuttle 160ms 4; --claw-motion: tap 380ms 650ms infinite }
.mood-cheering { --claw-motion: tap 250ms infinite }
.heart { fill: #ec4d67; animation: rise 1s ease-out forwards }

.speech { fill: white; filter: drop-shadow(0 2px 2px #0004); animation: pop 220ms 500ms backwards }
.speech.eager { fill: var(--gold) }
.speaker { font: 600 15px var(--font-heading) }
.words { font-size: 16px; font-weight: 700 }
.tag.covered { opacity: 0; transition: opacity 150ms 450ms }

/* On a phone, either way up, the words are enlarged, and the shells' descriptions are left to the
   notebook. */
@media (max-width: 40rem), (max-height: 28rem) {
  .name { font-size: 28px }
  .home { display: none }
  .vacant-label { font-size: 26px }
  .speech { scale: 1.35 }
}

@keyframes hover { to { transform: translateY(-34px) } }
@keyframes splash { from { transform: scale(0.2); opacity: 1 } }
@keyframes float-off { to { transform: translate(70px, -60px) rotate(50deg) } }
@keyframes scuttle { 50% { transform: skewX(24deg) } }
@keyframes tap { 50% { transform: rotate(-26deg) } }
@keyframes rise { from { opacity: 0 } 35% { opacity: 1 } to { transform: translateY(-26px); opacity: 0.7 } }
@keyframes twinkle { to { opacity: 0.35 } }
@keyframes pop { from { transform: scale(0.3); opacity: 0 } }

@keyframes land {
  0% { transform: translateY(-34px); animation-timing-function: ease-in }
  40%, 100% { transform: none }
  65% { transform: translateY(-9px) rotate(-5deg) }
}
