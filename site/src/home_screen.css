.offer { background: var(--selected); border-color: transparent }
.offer p { flex: 1 1 14rem }

.projects { display: grid; gap: 1rem; grid-template-columns: repeat(auto-fill, minmax(min(100%, 21rem), 1fr)) }
.project { position: relative }
.project:hover { border-color: var(--ring) }
.project a { color: inherit; text-decoration: none }
.waiting { font-size: 1.25rem; font-weight: 600; letter-spacing: -.01em }

/* The title's link covers the whole card. */
.project a::after { content: ""; position: absolute; inset: 0 }
