.welcome {
  display: grid;
  justify-items: center;
  gap: 1.25rem;
  padding-top: clamp(0.5rem, 3vh, 2.5rem);
  text-align: center;
}

h1 { font-size: clamp(2.3rem, 6.4vw, 4.4rem); line-height: 1.05; }
h1 .lemon { background: linear-gradient(transparent 62%, var(--lemon) 62% 92%, transparent 92%); }
h1 .melon { color: var(--melon); }

.shelf {
  display: grid;
  grid-template-columns: repeat(5, 1fr);
  width: min(100%, 58rem);
  margin-bottom: 0.5rem;
  background: linear-gradient(var(--wood) 75%, var(--wood-dark) 75%) 0 calc(100% - 1.85rem) / 100% 1rem no-repeat;
}

.shelf > div { display: grid; grid-template-rows: auto 2.8rem; justify-items: center; min-width: 0; }
.shelf .tag { align-self: center; rotate: -3deg; }
.shelf > :nth-child(even) .tag { rotate: 3deg; }

.invitation { padding: 0.6rem 1.2rem; border-radius: var(--radius); background: var(--disputed); overflow-wrap: anywhere; }

.steps {
  display: grid;
  grid-template-columns: repeat(auto-fit, minmax(13rem, 1fr));
  gap: 1rem 2.5rem;
  width: min(100%, 52rem);
  margin: 1rem 0 0;
  padding: 0;
  list-style: none;
  color: var(--muted-foreground);
}

.steps b { display: block; font: italic 700 1.2rem var(--font-heading); color: var(--foreground); }
