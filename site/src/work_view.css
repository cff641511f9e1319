.work { display: grid; grid-template-columns: auto minmax(0, 1fr); gap: .9rem; outline: none; overflow-wrap: anywhere }
.symbol { display: grid; place-items: center; width: 2.4rem; height: 2.4rem; border: 1.5px dashed var(--caution); border-radius: 50%; color: var(--caution) }
.finished .symbol { border: 1.5px solid var(--success); color: var(--success) }
.body { display: grid; gap: .55rem }
.heading { display: flex; flex-wrap: wrap; align-items: baseline; gap: .25rem .4rem }
.heading h3 { margin: 0 auto 0 0; padding-right: .6rem; font-size: 1.05rem }
blockquote { margin: 0; padding: 0 0 0 .7rem; border-left: 2px solid var(--border); color: inherit; white-space: pre-line }
.finished blockquote { border-color: var(--success) }
blockquote small { display: block; color: var(--muted-foreground) }

.trail { display: flex; flex-wrap: wrap; gap: .3rem 1.4rem; margin: 0; padding: 0; list-style: none; font-size: .8rem }
.trail li { position: relative; margin: 0; padding: .1rem .5rem; border: 1px solid var(--border); border-radius: 4px; color: var(--muted-foreground) }
.trail li:not(:last-child)::after { content: "→" / ""; position: absolute; right: -1.15rem; color: var(--muted-foreground) }
.trail b { font-weight: 600 }
.trail .awaited { border-color: var(--input); color: var(--foreground) }
.trail .missed { border-color: transparent; color: var(--caution); background: var(--caution-soft) }
.trail .missed b, .trail .brought_forward b { text-decoration: line-through }
.trail .kept { border-color: transparent; color: var(--success); background: var(--success-soft) }
