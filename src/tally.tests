fn effort(hours: DayHours, guesses: [(Int, Int)]) -> Effort {
  Effort { hours, guesses: guesses.map(((question, option)) => Guess { question, option }) }
}

fn chosen(options: [(Int, Int)]) -> Answers {
  Map.of(options, ((question, option)) => (question, option))
}

// The hours are powers of two, so each sum shows just which entries it counted.
fn sample() -> List<Effort> {
  [
    effort(1, [(1, 0)]),
    effort(2, [(1, 0), (2, 0)]),
    effort(4, [(1, 1)]),
    effort(8, [(2, 0), (3, 0)]),
  ]
}

test "work is safe only once its last guess is confirmed" {
  expect totals(sample(), chosen([])) == Totals { at_risk: 15 }
  expect totals(sample(), chosen([(2, 0)])) == Totals { at_risk: 15 }
  expect totals(sample(), chosen([(2, 0), (1, 0)])) == Totals { safe: 3, at_risk: 8, rework: 4 }
}

test "work with two wrong guesses is counted once" {
  expect totals(sample(), chosen([(2, 1)])) == Totals { at_risk: 5, rework: 10 }
  expect totals(sample(), chosen([(2, 1), (3, 1)])) == Totals { at_risk: 5, rework: 10 }
}

test "a question falls in the ranking when its work is lost to another answer" {
  expect ranked([1, 3], sample(), chosen([])).map(it => (it.question, it.hours)) == [(3, 8), (1, 7)]
  expect ranked([1, 3], sample(), chosen([(2, 1)])).map(it => (it.question, it.hours))
    == [(1, 5), (3, 0)]
}

test "ties go to the older question, and nothing logged is nothing at stake" {
  expect ranked([3, 1, 2], [], chosen([])).map(stake => stake.question) == [1, 2, 3]
  expect totals([], chosen([])) == Totals {}
}

test "each choice has its own cost, and the client's own answer costs all that's at stake" {
  expect effect_of_choosing(1, 0, sample(), chosen([])) == Effect { to_safe: 1, to_rework: 4 }
  expect effect_of_choosing(1, 1, sample(), chosen([])) == Effect { to_safe: 4, to_rework: 3 }
  expect effect_of_choosing(1, 2, sample(), chosen([])) == Effect { to_rework: 7 }
  expect effect_of_choosing(1, 2, sample(), chosen([(2, 1)])) == Effect { to_rework: 5 }
}

test "a change moves hours out of safe and out of rework, and they aren't netted off" {
  expect effect_of_choosing(1, 1, sample(), chosen([(1, 0)])) == Effect { to_safe: 4, to_rework: 3 }
  expect effect_of_choosing(1, 0, sample(), chosen([(1, 1)]))
    == Effect { to_safe: 1, to_at_risk: 2, to_rework: 4 }
  expect effect_of_choosing(1, 0, sample(), chosen([(1, 2), (2, 1)])) == Effect { to_safe: 1 }
  expect effect_of_choosing(1, 0, sample(), chosen([(1, 0)])) == Effect {}
}

test "ranking takes time in step with the log, and not with its questions times its guesses" {
  numbers = List.filled_by(50_000, i => i + 1)
  efforts = List.filled(20, effort(1, numbers.map(number => (number, 0))))
  stakes = ranked(numbers, efforts, chosen([]))
  expect stakes == numbers.map(question => Stake { question, hours: 20 })
}
