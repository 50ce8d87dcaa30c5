.toolbar-row { margin-top: 1rem }
select { min-width: 8.5rem }
.verb-table :global(:is(td, th)) { padding-inline: 0.2rem }
