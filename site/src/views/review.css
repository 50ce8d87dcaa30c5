.progress { display: flex; align-items: center; gap: 0.75rem; white-space: nowrap }
.progress progress { width: 10rem }

.lines { display: grid; gap: 0.75rem; min-width: 0 }

.checked-entry { display: flex; flex-wrap: wrap; justify-content: space-between; gap: 0.25rem 1rem; margin: 0 }

@media screen {
  .line-table { max-height: max(24rem, 100dvh - 16rem) }
}

.desk {
  display: grid;
  grid-template-columns: minmax(0, 1fr) minmax(24rem, 36%);
  align-items: start;
  gap: 1.5rem;
}

@media (max-width: 62rem) {
  .desk { grid-template-columns: minmax(0, 1fr) }
  .lines { order: 1 }
}
