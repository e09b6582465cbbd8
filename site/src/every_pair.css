.link { height: auto; min-height: 1.5rem; text-align: start; white-space: normal; overflow-wrap: anywhere; }

.extremes { display: grid; grid-template-columns: repeat(auto-fit, minmax(min(100%, 14rem), 1fr)); gap: 1rem; margin: 0; }
.extremes > div { padding: 0.75rem 1rem; border: 1px solid var(--rule); border-radius: var(--radius); background: var(--tag); }
.extremes dt { font: italic 700 1.2rem var(--font-heading); }
.extremes dd { margin: 0.25rem 0 0; }

/* A share is easier to follow from its names if the rows are short. */
.every-pair > * { width: min(100%, 42rem); margin-inline: auto; }
.every-pair :global(.pairs) { width: min(100%, 42rem); margin-inline: auto; --background: var(--paper); --row-background: var(--paper); }
