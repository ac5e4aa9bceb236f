@import "stet/look";

/* The build works out the page's colors from this one, the blue of a technician's overalls. */
@palette { color: #1f5fa8; gray: cool }

/* Days in the workshop have this color wherever they're shown. */
:root { --workshop: light-dark(#e8890c, #f5a83d); --workshop-text: light-dark(#9a4f00, #f5b85f) }

/* The frame */
section[id] { scroll-margin-top: 4rem }  /* so that a link doesn't leave it under the header */
.account-button { height: auto; text-align: start; line-height: 1.2 }
.account-button :is(.wide-only, small) { max-width: 14rem; overflow: hidden; text-overflow: ellipsis; white-space: nowrap }
.account-button small { display: block; font-weight: 400; color: var(--muted-foreground) }

/* A name may be one long word, which would push whatever is beside it out of view. */
main { overflow-wrap: anywhere }

/* Shared by several screens */
.two-lines { display: grid; line-height: 1.35 }
.two-lines small { color: var(--muted-foreground); font-weight: 400 }
.badges { display: flex; flex-wrap: wrap; align-items: center; gap: .25rem .5rem }
.pair { display: grid; grid-template-columns: repeat(auto-fit, minmax(min(100%, 22rem), 1fr)); gap: 1rem }
.serial { font-family: var(--font-mono, ui-monospace, monospace) }
.facts { display: flex; flex-wrap: wrap; gap: .125rem 1.25rem; margin: 0; padding: 0; list-style: none; color: var(--muted-foreground) }
.facts li { display: flex; align-items: center; gap: .375rem; margin: 0 }
.particulars { display: grid; grid-template-columns: max-content 1fr; gap: .375rem 2rem; align-items: baseline }
.particulars > * { margin: 0 }
.particulars dt { color: var(--muted-foreground) }
.notice { display: flex; flex-wrap: wrap; align-items: center; gap: .5rem .75rem }
.notice > p { flex: 1 1 14rem; max-width: none }
.outlined { border: 1px solid var(--border); background-color: var(--card) }
.row-link { font-weight: 600 }
.form-dialog { width: 36rem }
.fields { display: grid; grid-template-columns: repeat(auto-fit, minmax(9.5rem, 1fr)); gap: .75rem; align-items: start }

/* A customer's bill doesn't say who was signed in. */
@media print { .screen-only, .shell:has(.document) > header { display: none } }

/* Signing in */
.doorway { max-width: 28rem; padding: 10vh 2rem 2rem }
.masthead { display: grid; justify-items: center; gap: .375rem; text-align: center; text-wrap: balance }
.masthead svg { width: 3rem; height: 3rem; color: var(--primary-text) }
.masthead :is(strong, h1) { font-size: 1.5rem; letter-spacing: -.02em }
.sign-in { width: 100%; max-width: 24rem; margin-inline: auto }
.signed-out { visibility: hidden }
.sign-in-again { width: 26rem; border: 0; background: none; box-shadow: none }
.sign-in-again[open] { display: grid; gap: 1rem }
.sign-in-again > .row { order: -1 }
.sign-in-again::backdrop { background: var(--background) }
fieldset[name=code] { display: contents }
