@import "stet/look";

/* The build works out the page's colors from this one. `stet doc PAGE-PARTS.look` has the other settings, and the classes. */
@palette { color: #4f46b8 }

/* Each standing has one color, wherever it's drawn. */
:root { --safe: var(--success-mark); --at-risk: var(--warning-mark); --rework: var(--destructive-fill) }

.sign-in { width: 100%; max-width: 24rem; margin-inline: auto }
.signed-out { visibility: hidden }
.sign-in-again { width: 26rem; border: 0; background: none; box-shadow: none }
.sign-in-again[open] { display: grid; gap: 1rem }
.sign-in-again > .row { order: -1 }
.sign-in-again::backdrop { background: var(--background) }
fieldset[name=code] { display: contents }

.pair { display: grid; gap: 1rem; grid-template-columns: repeat(auto-fit, minmax(11rem, 1fr)); align-items: start }

/* Text as someone typed it. */
.written { white-space: pre-wrap; max-width: 46rem }
main { overflow-wrap: anywhere }
.byline { color: var(--muted-foreground); font-size: .875em }
.byline strong { color: var(--foreground) }

.option-text { display: inline-flex; gap: .5rem; align-items: baseline }
.letter { flex: none; min-width: 1.5em; line-height: 1.5; border-radius: .375em; text-align: center; font-size: .8125em; font-weight: 600; background: var(--accent) }

/* These are spaced by their parents' gaps. */
:is(.card, .thread, .options, .answer, dialog) p { margin: 0 }
.narrow > form { max-width: none }
.list > li { align-items: center; gap: .75rem }
.account { padding-inline: .375rem }

/* A main column, and a side column that goes below it when there's no room. */
.with-side { display: grid; margin-top: 1.75rem; gap: 2rem 2.5rem; align-items: start; grid-template-columns: minmax(0, 1fr) }
.with-side section { display: grid; gap: .75rem; border: 0; padding: 0; margin: 0 }
.with-side section > :not(dialog) { margin-block: 0 }
.with-side section > h2:not(:first-child) { margin-top: 1.25rem }
@media (min-width: 72rem) { .with-side { grid-template-columns: minmax(0, 1fr) 20rem } }
