.scale { width: min(100%, 27rem, 46dvh); margin: 0 auto; }
.pan { position: relative; z-index: 1; }
.machine { display: block; width: 100%; }
.machine text { font: 700 10px var(--font-sans); text-anchor: middle; }
.needle { transform-origin: 130px 60px; transition: rotate 0.5s cubic-bezier(0.3, 1.6, 0.5, 1); }

.specimen { cursor: grab; touch-action: pan-y; user-select: none; animation: land 0.3s cubic-bezier(0.4, 0, 0.6, 1.3); }
@keyframes land { from { opacity: 0; transform: translateY(-22%); } }

.specimen.held { cursor: grabbing; }
.carried { position: relative; }
.specimen:not(.held) .carried { transition: translate 0.2s, rotate 0.2s; }
.carried .tag { position: absolute; bottom: 14%; left: 50%; translate: -50%; font-size: 1.3rem; }

.leaving { position: absolute; inset: 0; pointer-events: none; animation: leave 0.3s ease-in forwards; }
.to-lemon { --way: -1; }
.to-melon { --way: 1; }

@keyframes leave {
  70% { opacity: 1; }
  to { opacity: 0; transform: translate(calc(var(--way) * 85%), 30%) rotate(calc(var(--way) * 70deg)) scale(0.3); }
}

/* On a phone the crates are below the scale, and have to fit on the screen with it. */
@media (max-width: 44rem) {
  .scale { width: min(100%, 36dvh); }
}
