.invite {
  display: grid;
  grid-template-columns: repeat(auto-fit, minmax(min(100%, 17rem), 1fr));
  gap: 1.5rem 2rem;
  padding: 1.25rem;
  border: 1px solid var(--rule);
  border-radius: var(--radius);
  background: var(--tag);
}

.invite > * { display: flex; flex-direction: column; gap: 0.5rem; max-width: none; margin: 0; }
h2 { font-size: 1.3rem; }
.muted { flex: 1; font-size: 0.92rem; }
.entry { display: flex; gap: 0.5rem; }
.entry input { flex: 1; width: 0; }
[role="alert"] { font-size: 0.92rem; font-weight: 700; }

.send-group { display: grid; justify-items: center; gap: 0.5rem; text-align: center; }
.address { padding: 0.75rem; border: 1px solid var(--rule); border-radius: var(--radius); background: var(--tag); font-size: 0.85rem; text-align: start; word-break: break-all; user-select: all; }
