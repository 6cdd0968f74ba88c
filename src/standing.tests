import ./helpers { log_of, tally_of }

fn standing_of(decided: Str, lock: Str, candidate: Str) -> Standing {
  require log_of(candidate).extends(log_of(lock)), log_of(lock).extends(log_of(decided))

  Standing { candidate: log_of(candidate), lock: log_of(lock), decided: log_of(decided) }
}

test "each log follows its own grade" {
  tally = tally_of([(0, "a", 11), (1, "abc", 11), (2, "abc", 11), (3, "ab", 25), (4, "abc", 35)])
  expect Standing.new().after(tally) == standing_of("a", "ab", "abc")
}

test "a lock gives way to a later round's, but a decision doesn't" {
  before = standing_of("a", "ab", "ab")
  expect before.after(tally_of([(0, "ac", 11)])) == standing_of("ac", "ac", "ac")
  expect before.after(tally_of([(0, each("", "bc"), 11)])) == standing_of("a", "a", "a")
}

test "after a silent round, a node falls back on what it has decided" {
  expect standing_of("a", "ab", "abc").after(tally_of([])) == standing_of("a", "a", "a")
}
