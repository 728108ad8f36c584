@import "stet/look";

/* The build works out the page's colors from this one. `stet doc PAGE-PARTS.look` has the other settings, and the classes. */
@palette { color: #4f46b8 }

/* Each standing has one color, wherever it's drawn. */
:root { --safe: var(--success-mark); --at-risk: var(--warning-mark); --rework: var(--destructive-fill) }

.sign-in { width: 100%; max-width: 24rem; margin-inline: auto }
.signed-out { visibility: hidden }
.sign-in-again { width: 26rem; border: 0; background: none; box-shadow: none }
.sign-in-again[open] { display: grid; gap: 1rem }
.sign-in-again > .row { order: -1 }
.sign-in-again::backdrop { background: var(--background) }
fieldset[name=code] { display: contents }

.pair { display: grid; gap: 1rem; grid-template-columns: repeat(auto-fit, minmax(11rem, 1fr)); align-items: start }
.projects { display: grid; gap: 1rem; grid-template-columns: repeat(auto-fill, minmax(min(100%, 21rem), 1fr)) }

/* Text as someone typed it. */
.written { white-space: pre-wrap; max-width: 46rem }
main { overflow-wrap: anywhere }
.byline { color: var(--muted-foreground); font-size: .875em }
.byline strong { color: var(--foreground) }

.option-text { display: inline-flex; gap: .5rem; align-items: baseline }
.letter { flex: none; width: 1.5em; line-height: 1.5; border-radius: .375em; text-align: center; font-size: .8125em; font-weight: 600; background: var(--accent) }

.thread { display: grid; gap: 1rem; padding: 0; list-style: none }
.thread > li { display: grid; grid-template-columns: auto 1fr; gap: .75rem; align-items: start }
.thread > li > div { display: grid; gap: .25rem }
