.alert a { color: inherit }

.call {
  display: grid;
  grid-template-columns: 18rem minmax(0, 1fr);
  gap: 0;
  padding: 0;
  overflow: clip;
}
.who {
  display: flex;
  flex-direction: column;
  align-items: start;
  gap: .8rem;
  padding: 1.25rem;
  border-right: 1px solid var(--border);
  background: var(--shoal);
  overflow-wrap: anywhere;
}
.name { display: flex; align-items: center; gap: .7rem; line-height: 1.3 }
.name h2 { margin: 0 }
.works > :global(article) { padding: 1.25rem }
.works > :global(article + article) { border-top: 1px solid var(--border) }

@media (max-width: 62rem) {
  .alert a { color: inherit }

.call { grid-template-columns: minmax(0, 1fr) }
  .who { border-right: 0; border-bottom: 1px solid var(--border) }
}
