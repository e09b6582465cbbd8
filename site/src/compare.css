.compare { display: grid; grid-template-columns: minmax(0, 1fr); gap: 2rem; }

.people, .people > div { display: flex; flex-wrap: wrap; align-items: center; justify-content: center; gap: 0.5rem; }
.people { column-gap: 2rem; margin-bottom: -0.75rem; }
.person { border: 1px solid var(--rule); border-radius: 2rem; background: var(--tag); }
.person[aria-pressed="true"] { border-color: var(--plum); background: var(--disputed); }

.friend-actions { display: flex; flex-wrap: wrap; align-items: center; justify-content: center; gap: 0.5rem; }
.person, .forget { max-width: 100%; height: auto; min-height: 2rem; white-space: normal; overflow-wrap: anywhere; }

.news { justify-self: center; margin-bottom: -0.75rem; padding: 0.4rem 1rem; border-radius: var(--radius); background: var(--disputed); text-align: center; }

/* It stays in the page while it's empty, so that a screen reader hears when it's filled. */
.news:empty { position: absolute; padding: 0; }
