.ranking { display: grid; gap: .75rem; padding: 0; list-style: none }
h3 a { color: inherit; text-decoration: none }
h3 a:hover { text-decoration: underline }
.proceeding { display: flex; flex-wrap: wrap; align-items: baseline; gap: .25rem .625rem }
