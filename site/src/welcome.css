.welcome { display: grid; grid-template-columns: minmax(0, 1fr) minmax(0, 1fr); min-height: 100dvh }
.welcome > div {
  --gap: 1.75rem;
  align-self: center;
  justify-self: center;
  width: min(100%, 27rem);
  padding: 2rem 1.5rem;
}
h1 { font-size: 2.6rem; font-style: italic; line-height: 1.05 }

svg {
  width: 100%;
  height: 100dvh;
  border-right: 1px solid var(--border);
  background: light-dark(#f8fcfe, #0b1620);
}
path { stroke: light-dark(#6f9dbb, #3a6482); stroke-width: .8 }
.shallow { fill: light-dark(#deeef8, #102638) }
.shoal { fill: light-dark(#bcdcf0, #16364f) }
.land { fill: light-dark(#f3e2ac, #4a4227); stroke: var(--foreground); stroke-width: 1.2 }
.grid { fill: none; stroke-width: .4 }
.works {
  fill: var(--caution);
  fill-opacity: .06;
  stroke: var(--caution);
  stroke-width: 1.8;
  stroke-dasharray: 9 6;
}
.vessel { fill: none; stroke: var(--caution); stroke-width: 1.6; stroke-linejoin: round }
text { font: italic 14px var(--font-heading); text-anchor: middle; fill: var(--muted-foreground) }
.caution { font-size: 18px; fill: var(--caution) }

@media (max-width: 50rem) {
  .welcome { grid-template: auto 1fr / minmax(0, 1fr) }
  .welcome > div { align-self: start }
  svg { height: 11rem; border-right: 0 }
}
