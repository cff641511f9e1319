.pace { display: flex; flex-wrap: wrap; align-items: center; gap: .25rem .6rem }
.pace small { color: var(--muted-foreground) }
.steps { display: inline-flex; gap: 2px; font-size: .72rem; font-variant-numeric: tabular-nums }
.steps span {
  width: 1.45rem;
  border-radius: 3px;
  text-align: center;
  line-height: 1.3rem;
  color: var(--muted-foreground);
  background: var(--accent);
}
.steps .passed {
  text-decoration: line-through;
  color: var(--caution);
  background: var(--caution-soft);
}
.steps .current { font-weight: 700; color: var(--primary-foreground); background: var(--primary) }
.shortened .current { color: var(--background); background: var(--caution) }
