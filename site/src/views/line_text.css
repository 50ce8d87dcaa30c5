.line-text { display: block; white-space: pre-wrap; overflow-wrap: anywhere; line-height: 1.65 }
.old-text { color: var(--muted-foreground) }

mark {
  padding: 0.08em 0.3em;
  border-radius: 0.3em;
  color: var(--name-text);
  background: var(--name-fill);
  font-weight: 600;
  box-decoration-break: clone;
}

mark.verb { color: var(--verb-text); background: var(--verb-fill) }
mark.open { color: var(--open-text); background: var(--open-fill); outline: 1px dashed; outline-offset: -1px }

.old-text mark {
  padding: 0;
  color: inherit;
  background: none;
  font-weight: inherit;
  text-decoration: underline dotted;
  text-underline-offset: 0.25em;
}

code { padding: 0.1em 0.25em; font-size: 0.82em; color: var(--muted-foreground) }
