import ./helpers { log_of, tally_of }

fn standing_of(decided: Str, lock: Str, candidate: Str) -> Standing {
  require log_of(candidate).extends(log_of(lock)), log_of(lock).extends(log_of(decided))

  Standing { candidate: log_of(candidate), lock: log_of(lock), decided: log_of(decided) }
}

fn Standing.unheeded(self) -> Standing { Standing { ..self, is_unheeded: true } }

test "each log follows its own grade" {
  tally = tally_of([(0, "a", 11), (1, "abc", 11), (2, "abc", 11), (3, "ab", 25), (4, "abc", 35)])
  expect Standing.new().after(tally) == standing_of("a", "ab", "abc")
}

test "a lock gives way to a later round's, but a decision doesn't" {
  before = standing_of("a", "ab", "ab")
  expect before.after(tally_of([(0, "ac", 11)])) == standing_of("ac", "ac", "ac")
  expect before.after(tally_of([(0, each("", "bc"), 11)])) == standing_of("a", "a", "a").unheeded()
}

test "after a silent round, a node falls back on what it has decided" {
  expect standing_of("a", "ab", "abc").after(tally_of([])) == standing_of("a", "a", "a").unheeded()
  expect Standing.new().after(tally_of([])) == Standing.new()
}

test "a decision is unheeded until it has the votes for a lock" {
  tied = standing_of("a", "a", "a").after(tally_of([(0, "a", 11), (1, "b", 11)]))
  expect tied.is_unheeded
  expect tied.after(tally_of([(0, "a", 31)])).is_unheeded
  expect not tied.after(tally_of([(0, each("a", "ab"), 30)])).is_unheeded
}
