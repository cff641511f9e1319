.draft {
  display: grid;
  gap: .6rem;
  padding: .8rem 1rem;
  border-radius: var(--radius);
  background: var(--shoal);
}
.draft p {
  margin: 0;
  font-size: .86rem;
  line-height: 1.35;
  white-space: pre-line;
  overflow-wrap: anywhere;
}

.meanwhile {
  margin: 0;
  padding: .75rem 1rem;
  border-radius: var(--radius);
  color: var(--caution);
  background: var(--caution-soft);
  overflow-wrap: anywhere;
}
