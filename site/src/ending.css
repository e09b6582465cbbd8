.ending { display: grid; grid-template-columns: minmax(0, 1fr); gap: 0.75rem; animation: appear 0.5s ease-out; }
header { display: flex; flex-wrap: wrap; align-items: center; justify-content: space-between; gap: 0.25rem 1rem; }
header b { font: italic 700 1.25rem var(--font-heading); }
