.reach {
  display: grid;
  gap: .3rem;
  margin: 0;
  padding: 0;
  list-style: none;
  overflow-wrap: anywhere;
}
.reach li { display: flex; gap: .5rem; margin: 0; white-space: pre-line }
.reach :global(svg) { flex: none; margin-top: .25em; color: var(--muted-foreground) }
