.baby { --x: 0; --y: 0; display: block; width: 100%; height: 100%; }

.baby-ada { --skin: #a86b47; --shade: #8a5233; --hair: #2b1b16; --clothes: #f0b648; }
.baby-milo { --skin: #f7d2b6; --shade: #e3ab8a; --hair: #c46a2c; --clothes: #6b9be0; }
.baby-noor { --skin: #d9a57a; --shade: #bd845a; --hair: #33221c; --clothes: #d9779c; }

.pose-left { --x: -1; }
.pose-right { --x: 1; }
.pose-down { --x: 0.25; --y: 1; }

/* Nearer parts move further, which makes a flat head seem to turn. */
.head, .ears, .features, .pupil { transition: transform 140ms ease-out; }

.head {
  transform: translate(calc(var(--x) * 12px), calc(var(--y) * 14px)) rotate(calc(var(--x) * 7deg));
  transform-origin: 200px 230px;
}

.ears { fill: var(--shade); transform: translate(calc(var(--x) * -12px), calc(var(--y) * -8px)); }
.features { transform: translate(calc(var(--x) * 26px), calc(var(--y) * 20px)); }
.pupil { transform: translate(calc(var(--x) * 8px), calc(var(--y) * 7px)); }

.lid { fill: var(--shade); visibility: hidden; }
.pose-down .lid { visibility: visible; }

.skin { fill: var(--skin); }
.clothes { fill: var(--clothes); }
.bib { fill: #fff8ec; }
.cheek { fill: #f0605d; opacity: 0.28; }
.mouth { fill: #7c2c2e; }
.tears { fill: #9fdcff; }

.hair, .brows, .nose, .shut { fill: none; stroke-width: 4; stroke-linecap: round; stroke-linejoin: round; }
.hair { stroke: var(--hair); stroke-width: 7; }
.hair circle, .fringe { fill: var(--hair); }
.brows { stroke: var(--hair); opacity: 0.6; }
.nose { stroke: var(--shade); }
.shut { stroke: #2c1a14; stroke-width: 5; }

@media (prefers-reduced-motion: no-preference) {
  .eyes { transform-origin: 200px 148px; animation: blink 4.7s infinite; }
  .pose-crying .head { animation: sob 350ms ease-in-out infinite alternate; }
}

@keyframes blink {
  0%, 96%, 100% { transform: none; }
  98% { transform: scaleY(0.1); }
}

@keyframes sob {
  from { transform: rotate(-3deg); }
  to { transform: rotate(3deg); }
}
