.entries {
  display: grid;
  grid-template-columns: repeat(auto-fit, minmax(min(34rem, 100%), 1fr));
  align-items: start;
  gap: 1.5rem;
  margin-top: 1rem;
}

section { min-width: 0 }
