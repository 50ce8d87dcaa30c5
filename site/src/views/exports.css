.platforms { display: grid; grid-template-columns: repeat(auto-fit, minmax(min(22rem, 100%), 1fr)); gap: 1rem }
article { min-width: 0 }

pre, .held { height: 22rem; margin: 0; border-radius: 0.6rem }
pre { overflow: auto; font-size: 0.75rem; tab-size: 14; white-space: pre-wrap }

/* A long line wraps under its text, and not under its identifier. */
pre span { display: block; padding-left: 14ch; text-indent: -14ch }

.held {
  display: grid;
  place-content: center;
  justify-items: center;
  gap: 0.75rem;
  color: var(--open-text);
  background: var(--open-fill);
  font-size: 1.25rem;
}
