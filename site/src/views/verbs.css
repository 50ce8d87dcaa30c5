.toolbar-row { margin-top: 1rem }
.verb-table :global(:is(td, th)) { padding-inline: 0.2rem }
