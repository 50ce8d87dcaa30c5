.halves { display: grid; grid-template-columns: minmax(0, 2fr) minmax(0, 3fr); align-items: start; gap: 1.5rem }

.pad {
  display: grid;
  grid-template-columns: repeat(auto-fill, minmax(6.5rem, 1fr));
  gap: 0.25rem;
  padding: 1rem;
  border-radius: 0.75rem;
  background: radial-gradient(circle at top, #2f2a66, var(--night) 80%);
}

.pad p { grid-column: 1 / -1 }

.pad button {
  display: flex;
  flex-direction: column;
  align-items: center;
  justify-content: start;
  gap: 0.55rem;
  padding: 0.7rem 0.25rem;
  border-radius: 0.6rem;
  text-align: center;
  white-space: normal;
}

.cap {
  min-width: 2.75rem;
  padding-inline: 0.6rem;
  border-radius: 1.4rem;
  background: linear-gradient(#4b4680, #37335f);
  box-shadow: 0 3px 0 #0b0a1a, inset 0 1px 0 #fff3;
  font-size: 1.05rem;
  font-weight: 700;
  line-height: 2.75rem;
}

[aria-pressed="true"] .cap { color: var(--night); background: #ffc764; box-shadow: 0 0 1rem #ffc76480; translate: 0 2px }

.field-row { display: grid; grid-template-columns: 1fr 10.5rem; align-items: end; gap: 0.5rem }
.field-row button { place-self: end stretch }

@media (max-width: 62rem) {
  .halves { grid-template-columns: minmax(0, 1fr) }
}
