h1 { font-size: clamp(1.4rem, 3vw, 2rem); text-align: center; }

.seats { display: flex; flex-flow: row wrap; justify-content: center; gap: 0.5rem; min-width: 0; margin: 0; padding: 0; border: 0; }
.seats legend { margin: 0 auto 0.5rem; color: var(--muted-foreground); font-weight: 400; }
.seats label { display: flex; align-items: center; gap: 0.5rem; padding: 0.35rem 0.7rem; border: 1px dashed var(--wood-dark); border-radius: 0.3rem; overflow-wrap: anywhere; cursor: pointer; }
.seats label:has(:checked) { border-style: solid; background: var(--tag); }
.seats input { flex: none; margin: 0; }

.back { justify-self: center; margin-bottom: -1rem; scroll-margin-top: 1rem; }
