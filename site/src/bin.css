.bin { position: relative; display: block; width: 100%; padding: 0; background: none; transition: translate 0.12s, opacity 0.2s; }
.bin:enabled:hover { translate: 0 -0.3rem; }
.bin:disabled { opacity: 0.6; }
.bin > svg { display: block; width: 100%; height: auto; overflow: visible; }

.back { fill: #6f4a24; }
.slat { fill: var(--wood); stroke: var(--wood-dark); }
.post { fill: #c28f50; stroke: var(--wood-dark); }

.sign {
  position: absolute;
  inset: auto 50% 9% auto;
  display: flex;
  align-items: center;
  gap: 0.25em;
  translate: 50%;
  padding: 0.15em 0.6em;
  border-radius: 0.3rem;
  box-shadow: 0 2px 4px #0005;
  font: italic 700 clamp(1.15rem, 2.6vw, 1.7rem) var(--font-heading);
}

.lemon .sign { rotate: -2deg; background: var(--lemon); color: #2b2300; }
.melon .sign { rotate: 2deg; background: var(--melon); color: #fff; }

.dropped { animation: drop 0.25s 0.2s ease-in backwards; }
@keyframes drop { from { opacity: 0; translate: 0 -120px; } }
