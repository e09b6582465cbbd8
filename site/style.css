@import "stet/look";

@palette { color: #23693f; gray: warm }

/* What every screen shares. Each view's own styles are next to it, in src/. */
:root {
  --font-heading: "Iowan Old Style", "Palatino Linotype", Palatino, Georgia, "Liberation Serif", serif;
  --font-size: 16px;
  --radius: 0.6rem;
  --paper: #fbf5e4;
  --tag: #fffdf6;
  --rule: #ddd0ad;
  --lemon: #f8d83a;
  --lemon-pale: #fdf0ad;
  --melon: #23693f;
  --melon-pale: #cfe7c4;
  --wood: #d5a565;
  --wood-dark: #a5743c;
  --wax: #b23a2c;
  --plum: #7a3a8f;
  --disputed: #ead3f0;
  --slate: #26352e;
}

body { background: var(--paper); }
h1, h2, h3 { margin: 0; font-family: var(--font-heading); font-weight: 700; letter-spacing: -0.01em; text-wrap: balance; }
h2 { font-size: 1.65rem; }
p { margin: 0; }

.shop { min-height: 100dvh; background: var(--paper); overflow-x: clip; }
.shop > main { max-width: 66rem; margin: 0 auto; padding: 1rem 1rem 3rem; outline: none; }

.awning {
  --stripe: clamp(2rem, 5vw, 3.6rem);
  height: calc(var(--stripe) * 0.95);
  background:
    linear-gradient(#0003, transparent 45%),
    linear-gradient(90deg, var(--melon) 50%, var(--lemon) 50%) 0 0 / calc(var(--stripe) * 2) 100%;
  mask:
    linear-gradient(#000 0 0) 0 0 / 100% 50% no-repeat,
    radial-gradient(closest-side, #000 97%, transparent) 0 0 / var(--stripe) 100%;
}

/* On a phone that's held sideways, the counter needs all the height. */
@media (max-height: 30rem) and (orientation: landscape) {
  .shop:has(.counter) > .awning { --stripe: 1.2rem; }
  .shop:has(.counter) > main { padding-block: 0.25rem 0; }
}

.part { display: flex; flex-direction: column; justify-content: space-between; gap: 1rem; padding-top: 1.25rem; border-top: 1px solid var(--rule); }

.paints { position: absolute; width: 0; height: 0; }
.picture { display: block; width: 100%; overflow: visible; }

.lead { max-width: 36rem; font: 1.3rem/1.4 var(--font-heading); text-wrap: balance; }

.tag {
  padding: 0.15em 0.7em;
  border: 1px solid var(--rule);
  border-radius: 0.2rem;
  background: var(--tag);
  box-shadow: 0 2px 3px #5a3d0f30;
  font: italic 700 clamp(0.72rem, 2.4vw, 1.1rem) var(--font-heading);
  white-space: nowrap;
}

.tag.lemon { border-color: #d9b511; background: var(--lemon); color: #2b2300; }
.tag.melon { border-color: #174a2b; background: var(--melon); color: #fff; }

button.large { max-width: 100%; height: auto; overflow-wrap: anywhere; padding: 0.75rem 2rem; border-radius: 2rem; font-size: 1.1rem; white-space: normal; }

dialog h2 { margin-bottom: 0.5rem; }
.toast { overflow-wrap: anywhere; }

@keyframes appear { from { opacity: 0; translate: 0 0.75rem; } }

@media (prefers-reduced-motion: reduce) {
  *, ::before, ::after { animation-duration: 0s !important; transition-duration: 0s !important; }
}
