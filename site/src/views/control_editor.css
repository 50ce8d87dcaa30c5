h3 { font-size: 1.25rem }

.forms { display: grid; grid-template-columns: auto 1fr 1.2fr; align-items: center; gap: 0.5rem 1rem }
.forms small { font-weight: 400 }
.example, .alert { overflow-wrap: anywhere }
.example strong { color: var(--name-text) }

.gestures {
  display: grid;
  grid-template-columns: repeat(auto-fit, minmax(9rem, 1fr));
  align-items: start;
  gap: 1rem;
  padding-top: 1rem;
  border-top: 1px solid var(--border);
}

.other-names { --gap: 0.5rem; padding-top: 1rem; border-top: 1px solid var(--border) }
.other-names h4 { margin: 0 }
.other-names form label { flex: 1 }
.other-names form button { align-self: end }

@media (max-width: 40rem) {
  .forms { grid-template-columns: 6rem minmax(0, 1fr) }
  .forms small, .example { display: none }
}
