.results { display: grid; gap: 2.5rem; }

.prize { display: grid; grid-template-columns: repeat(auto-fit, minmax(min(100%, 20rem), 1fr)); align-items: center; gap: 1rem 3rem; }
.prize h1 { font-size: clamp(2.1rem, 5vw, 3.6rem); line-height: 1.05; }

.plinth {
  position: relative;
  margin-bottom: 1rem;
  padding: 0 3%;
  border-bottom: 1rem solid var(--wood);
  border-radius: 50% 50% 0 0 / 70% 70% 0 0;
  background: repeating-conic-gradient(from -90deg at 50% 100%, var(--lemon-pale) 0 10deg, var(--melon-pale) 0 20deg);
}

.plinth :global(.picture) { transform-origin: 50% 100%; animation: waver 2.6s ease-in-out infinite alternate; }
.plinth .tag { position: absolute; bottom: -1.9rem; left: 50%; translate: -50%; rotate: -2deg; font-size: 1.25rem; }
@keyframes waver { from { rotate: -3deg; } to { rotate: 3deg; } }

.pair { display: grid; grid-template-columns: repeat(auto-fit, minmax(min(100%, 22rem), 1fr)); gap: 2.5rem 3rem; }

ul { margin: 0; padding: 0; list-style: none; }
li { margin: 0; }

.sway ul { display: grid; gap: 0.7rem; }
.sway li { display: grid; grid-template-columns: 3.2rem 1fr 2.6rem 8.4rem; align-items: center; gap: 0.6rem; }
.sway .number { text-align: right; }
.bar { height: 1rem; overflow: hidden; border-radius: 0.5rem; background: #ece1c2; }
.bar i { display: block; height: 100%; background: var(--melon); }

.fruits { display: grid; grid-template-columns: repeat(4, 1fr); gap: 0.75rem 0.25rem; }
.fruits.five { grid-template-columns: repeat(5, 1fr); }
.fruits li { display: grid; justify-items: center; align-content: start; gap: 0.2rem; min-width: 0; }
.fruits .tag { font-size: 0.85rem; }
.fruits .hit { color: var(--foreground); font-weight: 700; }
