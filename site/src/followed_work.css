.meanwhile { padding: .75rem 1rem 0; border-radius: var(--radius); background: var(--caution-soft) }
.meanwhile p { margin: 0 0 .5rem; color: var(--caution); font-weight: 600 }
