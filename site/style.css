@import "stet/look";

@palette { color: #5b4bd6 }

:root {
  --gutter: clamp(1rem, 2.5vw, 2rem);
  --night: #17152e;

  /* These mark a control's new name, a new verb, and a name that's still to be chosen. */
  --name-text: light-dark(#3b2fa3, #d9d4ff);
  --name-fill: light-dark(#e9e6ff, #453b96);
  --verb-text: light-dark(#075e56, #b5f5ea);
  --verb-fill: light-dark(#d5f5ef, #11554f);
  --open-text: light-dark(#7a4a00, #ffdf9e);
  --open-fill: light-dark(#fff1cf, #57400f);
}

.masthead {
  display: flex;
  flex-wrap: wrap;
  align-items: center;
  gap: 0.25rem 1.25rem;
  padding: 0.75rem var(--gutter);
  background: var(--night);
}

.masthead h1, .masthead p { margin: 0 }
.masthead h1 { display: flex; align-items: center; gap: 0.6rem; font-size: 1.2rem }
.masthead h1 svg { width: 1.6rem; height: 1.6rem; color: #ffc764 }
.masthead p { color: var(--muted-foreground) }

main { max-width: 100rem; margin-inline: auto; padding: 0.5rem var(--gutter) 1.5rem }

.toolbar-row { display: flex; flex-wrap: wrap; align-items: center; justify-content: space-between; gap: 0.75rem }
.segmented { flex-wrap: wrap }
.line-id { font-family: var(--font-mono, monospace); font-size: 0.82em }

/* A field that the localizer has yet to fill in. */
.missing { border-style: dashed; background-color: var(--open-fill) }

.stage { display: grid; grid-template-columns: minmax(0, 1fr); gap: 1rem; margin: 0; padding-top: 1rem }
.stage h2, .stage h3 { margin: 0 }
.stage hgroup p { max-width: 48rem }

.step {
  display: inline-grid;
  place-items: center;
  width: 1.4rem;
  height: 1.4rem;
  border-radius: 50%;
  background: var(--muted);
  font-size: 0.75rem;
  font-weight: 700;
}

[aria-selected="true"] .step { color: var(--primary-foreground); background: var(--primary) }

@media (max-width: 40rem) {
  .step { display: none }
  .masthead .row { --gap: 0; margin-inline: -0.6rem }
}

/* A table of fields reads as a table, until a field is pointed at. */
td .text-cell { width: 100%; min-width: 6rem; field-sizing: content }
td .text-cell:not(:hover, :focus, .missing) { border-color: var(--border); box-shadow: none }

.project-notice p { margin: 0.5rem 0 0 }

/* There's room for it beside the stages. */
@media (min-width: 62rem) {
  main { position: relative }
  .project-notice { position: absolute; z-index: 1; inset-inline-end: var(--gutter) }
}
