.scene { display: block; flex: none; width: 100%; max-height: max(9rem, 23dvh); aspect-ratio: 680 / 220 }

text { font-family: var(--font-heading); font-weight: 700; text-anchor: middle }

.nameplate { fill: var(--brass); font-size: 15px }

.witness { animation: take-the-stand 0.45s ease-out }

.opponent { transition: translate 0.25s cubic-bezier(0.3, 1.5, 0.6, 1) }
.opponent.risen { translate: 0 -54px }

.gavel { fill: #d3a367; transform-origin: 722px 114px }
.gavel.falling { animation: gavel 0.4s 0.25s ease-in }

.placard { rotate: -3deg; animation: slam 0.2s 0.6s backwards }
.placard rect { fill: #fffaf0; stroke: currentColor; stroke-width: 3.5 }
.placard text { fill: currentColor; font-size: 24px }
.placard.won { color: #1d6b46 }
.placard.lost { color: #a52f28 }
.placard.outcry { color: #fffaf0; rotate: 4deg; animation-delay: 0.2s }
.placard.outcry rect { fill: #b3332b }

@keyframes take-the-stand { from { translate: -70px 0; opacity: 0 } }
@keyframes gavel { 70% { rotate: 50deg } }
@keyframes slam { from { scale: 1.8; opacity: 0 } }
