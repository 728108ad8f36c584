.thread { display: grid; gap: 1rem; padding: 0; list-style: none }
.thread > li { display: grid; grid-template-columns: auto 1fr; gap: .75rem; align-items: start; margin: 0 }
.thread > li > div { display: grid; gap: .25rem }
form { gap: .5rem }
textarea { width: 100% }
button { justify-self: end }
