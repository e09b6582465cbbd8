.counter {
  display: grid;
  grid-template: "head head head" auto "lemon middle melon" auto "top top top" auto / 1fr 1.6fr 1fr;
  align-items: end;
  gap: 0 1rem;
}

header { grid-area: head; display: grid; justify-items: center; gap: 0.4rem; margin-bottom: 0.75rem; text-align: center; }
h1 { font-size: clamp(1.5rem, 4vw, 2.3rem); }
header p { color: var(--muted-foreground); text-wrap: balance; }

.progress { display: flex; gap: 0.7rem; margin-top: 0.3rem; }
.progress span { display: flex; gap: 2px; }
.progress i { width: clamp(0.3rem, 1.3vw, 0.6rem); aspect-ratio: 1; border-radius: 50%; background: var(--rule); }
.progress .done { background: var(--melon); }

.middle { grid-area: middle; display: grid; align-items: end; min-height: min(30.3rem, 51.7dvh); }
.side.lemon { grid-area: lemon; }
.side.melon { grid-area: melon; }

footer {
  grid-area: top;
  display: flex;
  flex-wrap: wrap;
  align-items: center;
  justify-content: space-between;
  padding: 0.5rem 0.25rem 0;
  border-top: 1rem solid var(--wood-dark);
  color: var(--muted-foreground);
}

.count { flex: 1; white-space: nowrap; font-variant-numeric: tabular-nums; }

.slate {
  display: grid;
  justify-items: center;
  gap: 1rem;
  padding: clamp(1rem, 4vw, 2.5rem) 1.5rem;
  border: 0.6rem solid var(--wood);
  border-radius: 0.5rem;
  background: var(--slate);
  color: #f4f1e4;
  text-align: center;
  animation: appear 0.35s ease-out;
}

.slate h2 { font-size: clamp(1.4rem, 3vw, 2rem); font-style: italic; }
.slate button { border: 0; background: var(--lemon); color: #2b2300; outline-color: #fff; }

@media (max-width: 44rem) {
  .counter { grid-template: "head head" auto "middle middle" auto "lemon melon" auto "top top" auto / 1fr 1fr; }
  .side { margin-top: -1rem; }
  .news { font-size: 0.9rem; }
  .middle { min-height: calc(40.5dvh + 0.6rem); border-bottom: 0.6rem solid var(--wood-dark); }
}

/* A phone that's held sideways has room for all of the counter, so there's nothing to scroll. */
@media (max-height: 30rem) and (orientation: landscape) {
  .counter { grid-template: "head head head" auto "lemon middle melon" auto "top top top" auto / 1fr 2.4fr 1fr; }
  header { gap: 0.15rem; margin-bottom: 0.25rem; }
  h1 { font-size: 1.4rem; }
  .news { font-size: 0.9rem; }
  .side { margin-top: 0; }
  .middle { min-height: 51.7dvh; border-bottom: 0; }
  footer { padding-top: 0.2rem; border-top-width: 0.6rem; }
  .slate { gap: 0.5rem; padding: 0.5rem 1rem; }
  .slate h2 { font-size: 1.3rem; }
  .slate button { padding-block: 0.4rem; }
}
