.compare { display: grid; grid-template-columns: minmax(0, 1fr); gap: 2rem; }
.people { display: flex; flex-wrap: wrap; align-items: center; justify-content: center; gap: 0.5rem; }

.person { max-width: 100%; border-radius: 2rem; background: var(--tag); }
.person[aria-pressed="true"] { border-color: var(--plum); background: var(--disputed); font-weight: 700; }
.person :global(.picture) { width: 2rem; height: auto; margin-top: -0.35rem; }
