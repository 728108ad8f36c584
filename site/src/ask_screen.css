.option-fields { display: grid; gap: .5rem; justify-items: start }
.option-field { display: flex; gap: .625rem; align-items: center; width: 100% }
.option-field > div { flex: 1 }
.option-field > div > input { width: 100% }
