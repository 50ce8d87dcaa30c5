.halves { display: grid; grid-template-columns: minmax(0, 1fr) 24rem; align-items: start; gap: 2rem }
.stats { grid-template-columns: repeat(3, 1fr) }
li { min-height: 0; padding-block: 0.4rem }

textarea {
  width: 100%;
  height: max(20rem, 100dvh - 15rem);
  max-height: none;
  padding: 0.75rem 1rem;
  field-sizing: fixed;
  font: 0.85rem/1.9 var(--font-mono, monospace);
  tab-size: 18;
  white-space: pre;
}

@media (max-width: 62rem) {
  .halves { grid-template-columns: minmax(0, 1fr) }
  textarea { height: 20rem }
}
