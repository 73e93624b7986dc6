.horse {
  --stride: 0.9s;
  stroke: var(--ink);
  stroke-width: 2.2;
  stroke-linejoin: round;
  stroke-linecap: round;
  animation: bob calc(var(--stride) / 2) ease-in-out infinite;
}

.horse, .horse g, .tail {
  animation-play-state: var(--trot, running);
}

.hair { fill: #fff1cf }
.sock { fill: #fffdf8 }
.hoof { fill: var(--ink) }
.plume { fill: #e23b4e }
.brass { fill: var(--gold); stroke-width: 1.4 }
.bridle, .collar { fill: none; stroke: var(--red); stroke-width: 3 }
.collar { stroke-width: 5 }
.far .sock { fill: #dfd2c4 }

/* In a trot, each leg moves with the one that's diagonally opposite. */
.fore, .far .hind { --phase: 0s }
.hind, .far .fore { --phase: calc(var(--stride) / -2) }

.leg, .shin {
  animation-duration: var(--stride);
  animation-delay: var(--phase);
  animation-timing-function: ease-in-out;
  animation-iteration-count: infinite;
}

.fore { transform-origin: 141px 122px; animation-name: lift-fore }
.fore .shin { transform-origin: 142px 158px; animation-name: fold-fore }
.hind { transform-origin: 60px 114px; animation-name: lift-hind }
.hind .shin { transform-origin: 48px 155px; animation-name: fold-hind }

.tail {
  transform-origin: 44px 96px;
  animation: swish var(--stride) ease-in-out infinite var(--trot, running);
}

@keyframes bob { 50% { translate: 0 -3px } }
@keyframes swish { 50% { rotate: 9deg } }
@keyframes lift-fore { 0%, 100% { rotate: -62deg } 50% { rotate: 12deg } }
@keyframes fold-fore { 0%, 100% { rotate: 85deg } 35%, 55% { rotate: 0deg } }
@keyframes lift-hind { 0%, 100% { rotate: -26deg } 50% { rotate: 12deg } }
@keyframes fold-hind { 0%, 100% { rotate: -22deg } 45% { rotate: 0deg } }
