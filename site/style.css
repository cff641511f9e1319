@import "stet/look";

/* The build works out the page's colors from this one, the blue of deep water on a chart. */
@palette { color: #14507a }

/* Charts print their cautions in magenta, and so does the book. */
:root {
  --caution: light-dark(#a3156f, #f59bd2);
  --shoal: light-dark(#eef6fb, #16232e);
  --caution-soft: light-dark(#fbe9f4, #42203a);
}
.caution { color: var(--caution); font-weight: 600 }
.badge.caution { color: var(--caution); background: var(--caution-soft) }
.count { min-width: 1.4rem; padding: 0 .4rem; border-radius: 1rem; font-size: .78rem; font-weight: 600; text-align: center; background: var(--secondary) }
.two-lines b { font-weight: 500 }
.two-lines small { display: block; color: var(--muted-foreground) }

.sign-in { width: 100%; max-width: 24rem; margin-inline: auto }
.signed-out { visibility: hidden }
.sign-in-again { width: 26rem; border: 0; background: none; box-shadow: none }
.sign-in-again[open] { display: grid; gap: 1rem }
.sign-in-again > .row { order: -1 }
.sign-in-again::backdrop { background: var(--background) }
.short-form { max-width: 28rem }

.form-dialog { width: 38rem }
.field-pair { display: grid; grid-template-columns: repeat(auto-fit, minmax(13rem, 1fr)); gap: 1rem }
.field-with-button { display: grid; grid-template-columns: minmax(0, 1fr) auto; gap: .5rem; align-items: start }
.field-with-button > button { margin-top: 1.7rem }
.choices { display: flex; flex-flow: row wrap; gap: .5rem }
.choices label { flex: 1 0 auto; margin: 0; padding: .6rem .8rem; border: 1px solid var(--border); border-radius: var(--radius); cursor: pointer }
.choices label:has(:checked) { border-color: var(--primary); background: var(--selected) }

.me { flex-wrap: nowrap; justify-content: space-between }
.me > a { display: flex; align-items: center; gap: .6rem; min-width: 0; color: inherit; text-decoration: none; line-height: 1.25 }
.me small { display: block; color: var(--muted-foreground); text-transform: capitalize }

.with-aside { display: grid; grid-template-columns: minmax(0, 1fr) 18rem; gap: 2.5rem; align-items: start }
@media (max-width: 70rem) { .with-aside { grid-template-columns: minmax(0, 1fr) } }
