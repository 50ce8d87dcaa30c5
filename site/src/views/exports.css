.platforms { display: grid; grid-template-columns: repeat(auto-fit, minmax(min(22rem, 100%), 1fr)); gap: 1rem }
article { min-width: 0 }

.file, .held { height: 22rem; border-radius: 0.6rem }
.file { overflow: auto; border: 1px solid var(--border) }

.held {
  display: grid;
  place-content: center;
  justify-items: center;
  gap: 0.75rem;
  padding: 1rem;
  text-align: center;
  color: var(--open-text);
  background: var(--open-fill);
  font-size: 1.25rem;
}
