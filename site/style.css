@import "stet/look";

/* The colors are a chart's: blue water, buff land, and magenta for whatever calls for caution. */
@palette { color: #14507a }

:root {
  --font-heading: "Iowan Old Style", Charter, Georgia, "Liberation Serif", serif;
  --caution: light-dark(#a3156f, #f59bd2);
  --caution-soft: light-dark(#fbe9f4, #42203a);
  --shoal: light-dark(#eaf4fa, #16232e);
  --land: light-dark(#fbf5e1, #29261b);
}

h1 { font-size: 2.1rem; letter-spacing: -.01em }
h2 { font-size: 1.25rem; letter-spacing: 0 }
h3 { letter-spacing: 0 }
h2 a { color: inherit; text-decoration: none }
h2 a:hover { text-decoration: underline }

/* ## The frame */

.shell > header, .shell > header nav { background: #0e2a40; color: var(--foreground) }
.shell .brand {
  font: italic 600 1.2rem/1.1 var(--font-heading);
  letter-spacing: 0;
  text-wrap: balance;
}
.shell > header nav a { position: relative }
.shell nav a[aria-current] { background: #1d4564 }
.signed-out { visibility: hidden }

.me { flex-wrap: nowrap; justify-content: space-between }
.me > a {
  display: flex;
  align-items: center;
  gap: .6rem;
  min-width: 0;
  color: inherit;
  text-decoration: none;
  line-height: 1.25;
}
.me small { display: block; color: var(--muted-foreground); text-transform: capitalize }

.with-aside {
  display: grid;
  grid-template-columns: minmax(0, 1fr) 18rem;
  gap: 2.5rem;
  align-items: start;
}
@media (max-width: 70rem) { .with-aside { grid-template-columns: minmax(0, 1fr) } }

/* ## Small parts */

.badge.caution { color: var(--caution); background: var(--caution-soft); font-weight: 600 }
.count {
  min-width: 1.4rem;
  padding: 0 .4rem;
  border-radius: 1rem;
  font-size: .78rem;
  font-weight: 600;
  text-align: center;
  background: var(--secondary);
}
nav .count {
  position: absolute;
  top: .4rem;
  right: .5rem;
  line-height: 1.25rem;
  color: #fff;
  background: #b3247e;
}
[role=tablist] { flex-wrap: wrap; row-gap: 0 }
.notice-number { color: var(--caution); font-weight: 600 }
.two-lines { padding-block: .2rem }
.two-lines b, .two-lines a { font-weight: 600 }
.two-lines small { display: block; color: var(--muted-foreground) }
td .pace { flex-direction: row-reverse }
td .late-corrections { max-width: 24rem; margin-block: .4rem }

.as-published {
  display: grid;
  gap: .4rem;
  padding: 1rem 1.25rem;
  border-radius: var(--radius);
  background: var(--land);
}
.as-published p {
  max-width: none;
  margin: 0;
  font: 1.05rem/1.45 var(--font-heading);
  white-space: pre-line;
  overflow-wrap: anywhere;
}

/* ## Forms */

.short-form { max-width: 28rem }
.form-dialog { width: 38rem }
.field-pair {
  display: grid;
  grid-template-columns: repeat(auto-fit, minmax(13rem, 1fr));
  gap: 1rem;
}
/* The button goes beside the box, whose list can open either below or above it. */
.field-with-button { display: grid; grid-template-columns: minmax(0, 1fr) 5.5rem; gap: .6rem }
.field-with-button input { width: 100% }
.field-with-button [role=listbox] { max-width: calc(var(--anchor-width) - .75rem) }
.field-with-button [role=option] { padding-block: .3rem; white-space: normal; overflow-wrap: anywhere }
.field-with-button > button {
  align-self: start;
  height: 2.4rem;
  margin-top: 1.45rem;
  line-height: 1.2;
  white-space: normal;
}
.choices { display: flex; flex-flow: row wrap; gap: .5rem }
.choices label {
  flex: 1 0 auto;
  max-width: 100%;
  overflow-wrap: anywhere;
  margin: 0;
  padding: .6rem .8rem;
  border: 1px solid var(--border);
  border-radius: var(--radius);
  cursor: pointer;
}
.choices label:has(:checked) { border-color: var(--primary); background: var(--selected) }

/* ## Signing in */

.sign-in { width: 100%; max-width: 24rem; margin-inline: auto }
.sign-in-again { width: 26rem; border: 0; background: none; box-shadow: none }
.sign-in-again[open] { display: grid; gap: 1rem }
.sign-in-again > .row { order: -1 }
.sign-in-again::backdrop { background: var(--background) }
