import ./helpers { log_of, tally_of }

fn grades_of(tally: Tally, nights: Str) -> List<Grade> {
  Grade.all.filter(grade => tally.has_majority(grade, log_of(nights)))
}

test "a majority is of the voters heard, and not of the members" {
  tally = tally_of([(0, "ab", 11), (4, "ab", 20), (8, "ac", 15)])
  expect grades_of(tally, each("", "a", "ab")) == [:candidate, :locked, :decided]
  expect grades_of(tally, each("ac", "abc")) == []
}

test "neither a tie nor silence is a majority" {
  expect grades_of(tally_of([(0, "a", 11), (1, "b", 11)]), each("a", "b")) == []
  expect grades_of(tally_of([]), "") == []
}

test "the later a vote comes, the lower the grade that it can earn" {
  expect grades_of(tally_of([(0, "a", 20)]), "a") == [:candidate, :locked, :decided]
  expect grades_of(tally_of([(0, "a", each(21, 30))]), "a") == [:candidate, :locked]
  expect grades_of(tally_of([(0, "a", each(31, 40))]), "a") == [:candidate]
  expect grades_of(tally_of([(0, "a", 41)]), "a") == []
}

test "a late voter raises the bar for the grades that are still to be taken" {
  expect grades_of(tally_of([(0, "a", 11), (1, "b", 40)]), "a") == []
  expect grades_of(tally_of([(0, "a", 11), (1, "b", each(41, 50))]), "a") == [:candidate]
  expect grades_of(tally_of([(0, "a", 11), (1, "b", each(51, 60))]), "a") == [:candidate, :locked]
}

test "a voter caught backing two proposals supports neither, but counts in the turnout" {
  tally = tally_of([(0, "ab", 11), (0, "ac", 12)])
  grade = each(Grade.all)
  expect tally.support(grade, log_of(each("", "a", "ab", "ac"))) == 0
  expect tally.turnout(grade) == 1
}

test "catching a voter leaves the grades that were taken before" {
  expect grades_of(tally_of([(0, "a", 11), (0, "b", 40)]), "a") == []
  expect grades_of(tally_of([(0, "a", 11), (0, "b", each(41, 50))]), "a") == [:candidate]
  expect grades_of(tally_of([(0, "a", 11), (0, "b", each(51, 60))]), "a") == [:candidate, :locked]
}

test "only a voter's first two different votes are news" {
  var tally = Tally.new(1), news = List<Bool>()
  for nights in ["a", "a", "ab", "ab", "c"] { news.push(tally.hear(0, log_of(nights), 11)) }
  expect news == [true, false, true, false, false]
}
