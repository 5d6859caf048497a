@import "stet/look";

/* The build works out the page's colors from this one. */
@palette { color: #5145cd; gray: warm }

:root { --radius: 10px }

.me { flex-wrap: nowrap; min-width: 0 }
.me > a { display: flex; align-items: center; gap: 0.5rem; flex: 1; min-width: 0; color: inherit; text-decoration: none }
.me > a > span:last-child { overflow: hidden; text-overflow: ellipsis; white-space: nowrap }
h1, h2, .list > li, .withdrawn li { overflow-wrap: anywhere }

.welcome { display: grid; place-items: center; min-height: 90dvh; padding: 1rem }
.emblem { width: 2.25rem; height: 2.25rem; color: var(--primary-text) }
.sign-in { width: 100%; max-width: 24rem; margin-inline: auto }
.signed-out { visibility: hidden }
.sign-in-again { width: 26rem; border: 0; background: none; box-shadow: none }
.sign-in-again[open] { display: grid; gap: 1rem }
.sign-in-again > .row { order: -1 }
.sign-in-again::backdrop { background: var(--background) }
.note { white-space: pre-line; overflow-wrap: anywhere }

/* A main column, with cards beside it where there's room. */
.with-side { display: grid; grid-template-columns: minmax(0, 1fr); gap: 2rem; align-items: start; margin-top: 1.5rem }
.with-side aside .card { gap: 0.6rem }
.with-side aside .card > :not(dialog), .correction p, .suggestions p { margin: 0 }

@media (min-width: 68rem) {
  .with-side { grid-template: auto 1fr / minmax(0, 1fr) 21rem; row-gap: 0 }
  .with-side > aside { grid-row: span 2 }
  .with-side > .history { margin-top: 2rem }
}

.stats { grid-template-columns: repeat(3, 1fr) }
.list > li { column-gap: 0.75rem }
.segmented { flex-wrap: wrap; max-width: 100% }
.dates { gap: 0 }
.password-form { max-width: 28rem }
.suggestions small { display: block }
.correction { padding-top: 0.6rem; border-top: 1px solid var(--border) }
.pair { display: grid; grid-template-columns: repeat(auto-fill, minmax(14rem, 1fr)); gap: 1rem }

.chosen-dates { display: flex; flex-flow: row wrap; align-items: end; justify-content: end; gap: 0.5rem; max-width: none }
.chosen-dates > div { flex: 1 1 8rem; max-width: 11rem; min-width: 0 }
.chosen-dates > button { align-self: end }
.chosen-dates .form-error { flex-basis: 100% }

/* On a tablet these tables are squeezed, so that their last columns stay in view. */
@media (min-width: 48rem) and (max-width: 75rem) {
  :is(.by-source, .expenses) :is(th, td) { min-width: 0; padding-inline: 0.5rem }
  :is(.by-source, .expenses) .wrap { min-width: 4.5rem }
  .by-source th button { height: auto; white-space: normal; text-align: end }
}

/* The suggestions are drawn afresh for each letter, so they wait for a pause, or they'd flicker. */
.suggestions { animation: suggestions-appear 0.1s 0.2s backwards }
@keyframes suggestions-appear { from { opacity: 0 } }

/* Each option is a long line, so that namesakes can be told apart. */
dialog:has(.kept-entry) { width: 44rem }
.kept-entry input { width: 100%; max-width: none }
.kept-entry [role=option] { padding-block: 0.4rem; white-space: normal; overflow-wrap: anywhere }

/* Radio buttons that are large enough to tap on the desk's tablet. */
.choices { display: grid; gap: 0.5rem }
.choices > div { display: flex; flex-wrap: wrap; gap: 0.5rem }
dialog:has(.choices) { width: 31rem }
.choices label { padding: 0.55rem 0.85rem; border: 1px solid var(--border); border-radius: var(--radius); cursor: pointer }
.choices label:has(:checked) { border-color: var(--primary); background: color-mix(in srgb, var(--primary) 10%, transparent) }

.contact-links { display: grid; gap: 0.25rem; justify-items: start; overflow-wrap: anywhere }
.contact-links a { display: inline-flex; align-items: center; gap: 0.5rem; text-decoration: none }
.contact-links a:not([href]) { color: inherit }
.standing progress { width: 100% }
