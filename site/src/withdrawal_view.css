.verdict {
  display: flex;
  flex-wrap: wrap;
  align-items: center;
  justify-content: space-between;
  gap: .5rem 1rem;
  padding: .75rem 1rem;
  border-radius: var(--radius);
  color: var(--caution);
  background: var(--caution-soft);
}
.verdict.ready { color: var(--success); background: var(--success-soft) }
.verdict.withdrawn { color: var(--muted-foreground); background: var(--secondary) }
.verdict p { flex: 1 1 16rem; margin: 0 }
.verdict small { display: block; color: var(--foreground) }

.late-corrections {
  padding: .75rem 1rem;
  border-radius: var(--radius);
  background: var(--caution-soft);
  white-space: normal;
  overflow-wrap: anywhere;
}
.late-corrections strong { color: var(--caution) }
.late-corrections ul { margin: 0; padding: 0; list-style: none }
.late-corrections li { display: grid; margin: .4rem 0 0 }
