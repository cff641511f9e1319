.work {
  display: grid;
  grid-template-columns: auto minmax(0, 1fr) auto;
  gap: .75rem 1rem;
  outline: none;
  overflow-wrap: anywhere;
}
.work h3 { margin: 0; font-size: 1.05rem }
.work :global(.pace) { margin-top: .4rem }
.work p { margin: 0 }
.body { display: grid; align-content: start; gap: .6rem }

/* A dashed magenta line is how a chart marks an area of works. */
.symbol {
  display: grid;
  place-items: center;
  width: 2.5rem;
  height: 2.5rem;
  border: 1.5px dashed;
  border-radius: 50%;
  color: var(--caution);
  font-size: 1.15rem;
}
.finished .symbol { border-style: solid; color: var(--success) }

.state { display: flex; flex-direction: column; align-items: end; gap: .2rem }
.state > :global(.row) { --gap: .25rem; margin-top: auto; padding-top: .4rem }
.standing { color: var(--muted-foreground) }
.suggestion { color: var(--muted-foreground); font-size: .86rem }
.under-notice { margin: 0; overflow-wrap: anywhere }
/* In a request's form, it goes under its work's label. */
:global(label) + .unanswered { margin: -.5rem 0 0 1.55rem }
.unanswered { margin: 0; color: var(--caution); font-size: .86rem; font-weight: 600 }

blockquote {
  margin: 0;
  padding: 0 0 0 .7rem;
  border-left: 2px solid var(--border);
  color: inherit;
  white-space: pre-line;
}
.finished blockquote { border-color: var(--success) }
blockquote small { display: block; color: var(--muted-foreground) }

.trail {
  display: flex;
  flex-wrap: wrap;
  gap: .3rem 1.4rem;
  margin: 0;
  padding: 0;
  list-style: none;
  font-size: .8rem;
}
.trail li {
  position: relative;
  margin: 0;
  padding: .1rem .5rem;
  border: 1px solid var(--border);
  border-radius: 4px;
  color: var(--muted-foreground);
}
.trail li:not(:last-child)::after {
  content: "→" / "";
  position: absolute;
  right: -1.15rem;
  color: var(--muted-foreground);
}
.trail b { font-weight: 600 }
.trail .awaited { border-color: var(--input); color: var(--foreground) }
.trail .missed { border-color: transparent; color: var(--caution); background: var(--caution-soft) }
.trail .kept { border-color: transparent; color: var(--success); background: var(--success-soft) }
.trail .missed b, .trail .brought_forward b { text-decoration: line-through }

@media (max-width: 44rem) {
  .work { grid-template-columns: auto minmax(0, 1fr) }
  .state { grid-column: 2; flex-flow: row wrap; align-items: center; gap: .2rem .6rem }
  .state > :global(.row) { flex-basis: 100% }
}
