.welcome { display: grid; min-height: 100dvh }
.door { display: grid; align-items: center; padding: 2rem 1rem }

/* Night at the top, and dawn at the bottom. */
.pitch { display: grid; align-content: center; gap: 1.5rem; padding: clamp(1.5rem, 6vw, 5rem); color: #fff; background: linear-gradient(175deg, #171538 25%, #3b3390 75%, #a4586b 115%) }
p { margin: 0 }
.name { display: flex; align-items: center; gap: .5rem; font-size: 1.125rem; font-weight: 600 }
.headline { max-width: 15em; font-size: clamp(1.75rem, 3.5vw, 2.75rem); font-weight: 700; line-height: 1.1; letter-spacing: -.02em }
ol { display: grid; gap: 1rem; max-width: 30rem; margin: 0; padding: 0; list-style: none; font-size: 1.0625rem; color: #dcdaf8 }
li { display: flex; gap: .875rem; margin: 0 }
strong { color: #fff }
.pitch :global(svg) { flex: none; width: 1.5rem; height: 1.5rem; color: #fcd34d }

@media (min-width: 56rem) { .welcome { grid-template-columns: 1fr 1fr } }
