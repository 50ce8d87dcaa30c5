p { margin: 0 }
.alert { display: grid; gap: 0.6rem }
.pair { display: grid; grid-template-columns: 1fr 1fr; gap: 0.75rem; color: var(--foreground) }
