.mention {
  display: flex;
  flex-wrap: wrap;
  align-items: center;
  justify-content: space-between;
  gap: 0.5rem 1rem;
  padding: 0.65rem 0.9rem;
  border: 1px solid var(--border);
  border-radius: 0.6rem;
}

.asking { border-color: transparent; background: var(--open-fill) }
p { margin: 0 }
.question { color: var(--open-text) }
.ruling { display: flex; align-items: center; gap: 0.5rem; width: 100% }
.change { display: flex; flex-wrap: wrap; align-items: center; gap: 0.5rem }

.choices { display: grid; grid-template-columns: repeat(auto-fit, minmax(11rem, 1fr)); gap: 0.5rem; width: 100% }
.choices button { flex-direction: column; justify-content: start; gap: 0.1rem; height: auto; padding: 0.6rem; background: var(--card); white-space: normal }
.mention:not(.asking) .choices button:not(:hover) { border: 1px solid var(--border) }
.choices button:hover { border-color: var(--primary) }
.choices strong { font-size: 1.05rem }
