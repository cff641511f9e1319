.verdict {
  display: flex;
  flex-wrap: wrap;
  align-items: center;
  justify-content: space-between;
  gap: .5rem 1rem;
  padding: .75rem 1rem;
  border-radius: var(--radius);
  color: var(--caution);
  background: var(--caution-soft);
}
.verdict.ready { color: var(--success); background: var(--success-soft) }
.verdict.withdrawn { color: var(--muted-foreground); background: var(--secondary) }
.verdict p { flex: 1 1 16rem; margin: 0 }
.verdict small { display: block; color: var(--foreground) }
