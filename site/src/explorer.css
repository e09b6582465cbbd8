.explorer { display: grid; grid-template-columns: repeat(auto-fit, minmax(min(100%, 20rem), 1fr)); align-items: center; gap: 1rem 3rem; }

.axes { display: flex; justify-content: center; gap: 1.25rem; }
.axes label { display: flex; align-items: center; gap: 0.5rem; }

.bench { display: grid; justify-items: center; gap: 0.6rem; }
.bench > :global(.picture) { width: min(60%, 18rem); }
.verdicts { display: flex; flex-wrap: wrap; justify-content: center; gap: 0.5rem; margin-bottom: 0.5rem; }
.verdicts .tag { font-size: 1.1rem; white-space: normal; overflow-wrap: anywhere; }

.slider { display: grid; grid-template-columns: 3.6rem 1fr 3.6rem; align-items: center; gap: 0.6rem; width: min(100%, 26rem); }
.slider small { font: italic 1rem var(--font-heading); }
.slider small:first-child { text-align: right; }
.slider input { width: 100%; min-width: 0; }
