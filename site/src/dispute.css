.dispute { display: grid; gap: 0.75rem; text-align: center; }
.part > p { overflow-wrap: anywhere; }
h1 { font-size: clamp(1.7rem, 4vw, 2.6rem); line-height: 1.1; overflow-wrap: anywhere; }

.crate {
  display: grid;
  grid-template-columns: repeat(auto-fit, minmax(min(100%, 19rem), 1fr));
  gap: 1rem;
  margin-top: 0.5rem;
  padding: 0.7rem 1rem 1rem;
  border: 2px solid var(--wood-dark);
  border-radius: 0.5rem;
  background: repeating-linear-gradient(var(--wood) 0 3.6rem, #b98848 0 3.7rem);
  box-shadow: 0 0.5rem 0 var(--wood-dark), 0 1rem 1.5rem #5a3d0f40;
}

.compartment { display: grid; grid-template-rows: auto 1fr; gap: 0.7rem; min-width: 0; }

.straw {
  display: grid;
  place-content: center;
  min-height: 7rem;
  margin: 0;
  padding: 0.75rem 0.5rem 1.25rem;
  border-radius: 0.2rem;
  background:
    repeating-linear-gradient(28deg, transparent 0 11px, #d9bd7c55 0 12px, transparent 0 29px),
    repeating-linear-gradient(-41deg, transparent 0 7px, #fff8 0 8px, transparent 0 19px),
    repeating-linear-gradient(104deg, transparent 0 23px, #c9a85f44 0 24px, transparent 0 41px),
    #f3e4ba;
  box-shadow: inset 0 0.3rem 1rem #5a3d0f90;
  font: italic 1.15rem var(--font-heading);
}

ul.straw { grid-template-columns: repeat(3, 1fr); gap: 0.5rem 0; list-style: none; }
ul.straw li { margin: 0; filter: drop-shadow(0 3px 2px #5a3d0f70); }

.labels { display: flex; flex-wrap: wrap; justify-content: center; gap: 0.5rem; }
.labels .tag { font-size: 1.05rem; white-space: normal; overflow-wrap: anywhere; }

ul.crate { margin-bottom: 0; padding-top: 1rem; list-style: none; }
.camps { grid-template-columns: minmax(0, 1fr); align-content: start; gap: 0.75rem; padding-inline: 0.75rem; }
.camps > :global(.picture) { width: 11rem; margin: 0 auto; filter: drop-shadow(0 3px 2px #5a3d0f70); }
.camps dl { display: grid; grid-template-columns: minmax(0, 1fr); gap: 0.5rem; margin: 0; }
.camps dl > div { display: flex; flex-wrap: wrap; align-items: baseline; gap: 0.25rem; text-align: start; }
.camps dt { font-size: 1rem; }
.camps dd { margin: 0; padding: 0.1rem 0.5rem; border-radius: 0.7rem; background: var(--tag); font: 0.95rem/1.3 var(--font-sans); overflow-wrap: anywhere; }
