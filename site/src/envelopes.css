.envelopes {
  display: grid;
  grid-template-columns: repeat(10, 1fr);
  gap: 0.4rem;
  width: min(100%, 42rem);
  margin: 0.3rem 0 0;
  padding: 0;
  list-style: none;
}

li { display: grid; place-content: center; height: 2.8rem; margin: 0; border: 1px solid var(--wood-dark); border-radius: 0.25rem; line-height: 1.1; }
.unwritten { border: 1px dashed var(--wood); }

.sealed { display: block; background: #f1deb0; box-shadow: 0 3px 6px #5a3d0f50; animation: appear 0.3s; }
.sealed svg { display: block; width: 100%; height: 100%; }
.sealed path { fill: none; stroke: var(--wood-dark); }
.sealed circle { fill: var(--wax); stroke: #7d241a; stroke-width: 2; }

/* A miss is the grocer's, and not the player's, so it's pale and never red. */
.opened { background: var(--tag); animation: unfold 0.4s ease-out; }
.opened.hit { border-color: var(--slate); background: var(--slate); color: #fff; }
.opened small { color: inherit; font-size: 0.72rem; }
.opened b { font: italic 700 1.05rem/1.1 var(--font-heading); }
@keyframes unfold { from { transform: perspective(12rem) rotateX(90deg) scale(1.5); } }

@media (max-width: 44rem) {
  .envelopes { grid-template-columns: repeat(5, 3.4rem); justify-content: center; gap: 0.3rem; }
  li { height: 2.2rem; }
}

@media (max-height: 30rem) and (orientation: landscape) {
  .envelopes { grid-template-columns: repeat(10, 1fr); }
  li { height: 2.2rem; }
}
