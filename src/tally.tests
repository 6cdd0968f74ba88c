import ./helpers { log_of, tally_of }

fn grades_of(tally: Tally, nights: Str) -> List<Grade> {
  Grade.all.filter(grade => tally.has_majority(grade, log_of(nights)))
}

test "a majority is of the voters heard, and not of the members" {
  tally = tally_of([(0, "ab", 11), (4, "ab", 20), (8, "ac", 15)])
  expect grades_of(tally, each("", "a", "ab")) == [:candidate, :locked, :decided]
  expect grades_of(tally, each("ac", "abc")) == []
}

test "neither a tie nor silence is a majority" {
  expect grades_of(tally_of([(0, "a", 11), (1, "b", 11)]), each("a", "b")) == []
  expect grades_of(tally_of([]), "") == []
}

test "the later a vote comes, the lower the grade that it can earn" {
  expect grades_of(tally_of([(0, "a", 20)]), "a") == [:candidate, :locked, :decided]
  expect grades_of(tally_of([(0, "a", each(21, 30))]), "a") == [:candidate, :locked]
  expect grades_of(tally_of([(0, "a", each(31, 40))]), "a") == [:candidate]
  expect grades_of(tally_of([(0, "a", 41)]), "a") == []
}

test "a late voter raises the bar for the grades that are still to be taken" {
  expect grades_of(tally_of([(0, "a", 11), (1, "b", 40)]), "a") == []
  expect grades_of(tally_of([(0, "a", 11), (1, "b", each(41, 50))]), "a") == [:candidate]
  expect grades_of(tally_of([(0, "a", 11), (1, "b", each(51, 60))]), "a") == [:candidate, :locked]
}

test "a voter caught backing two proposals supports neither, but counts in the turnout" {
  tally = tally_of([(0, "ab", 11), (0, "ac", 12)])
  grade = each(Grade.all)
  expect tally.support(grade, log_of(each("", "a", "ab", "ac"))) == 0
  expect tally.turnout(grade) == 1
}

test "catching a voter leaves the grades that were taken before" {
  expect grades_of(tally_of([(0, "a", 11), (0, "b", 40)]), "a") == []
  expect grades_of(tally_of([(0, "a", 11), (0, "b", each(41, 50))]), "a") == [:candidate]
  expect grades_of(tally_of([(0, "a", 11), (0, "b", each(51, 60))]), "a") == [:candidate, :locked]
}

test "only a voter's first two different votes are news" {
  var tally = Tally.new(1), news = List<Bool>()
  for nights in ["a", "a", "ab", "ab", "c"] { news.push(tally.hear(0, log_of(nights), 11)) }
  expect news == [true, false, true, false, false]
}

test "voters who split still agree on what their logs share" {
  tally = tally_of([(0, "abcd", 11), (1, "abce", 11), (2, "abf", 11), (3, "g", 11)])
  expect tally.winner(each(Grade.all)) == log_of("ab")
  expect tally_of([]).winner(each(Grade.all)) is none
}

test "the majority is followed through several forks, and those who left it don't count again" {
  tally = tally_of([
    (0, "xbcde", 11),
    (1, "ax", 11),
    (2, "abcdf", 11),
    (3, "abcde", 11),
    (4, "abcde", 11),
    (5, "abcde", 11),
    (6, "abc", 11),
  ])
  expect tally.winner(each(Grade.all)) == log_of("abcd")
}

// Small ranges make voters repeat and logs overlap.
type Voter = Int where 0 <= it < 5
type Spelling = Int where 0 <= it < 7
const spellings: List<Text> = ["", "a", "ab", "abc", "abd", "ac", "b"]

// Counts straight from the list of votes, in the order that they came.
fn model_winner(votes: [(Member, Str, Tick)], votes_by: Int, taken_at: Int) -> BookingLog? {
  by_voter = votes.filter(vote => vote.2 <= taken_at).group_by(vote => vote.0)
  winners = spellings.filter(spelling => {
    backers = by_voter.count((_, own) => {
      own[0].2 <= votes_by and own[0].1.starts_with(spelling) and own.all(it => it.1 == own[0].1)
    })

    backers > by_voter.size - backers
  })

  log_of(try winners.max_by(spelling => spelling.size))
}

test "the winners match a plain count" (drawn: List<(Voter, Spelling, Tick)>) {
  var votes = List<(Member, Str, Tick)>()
  for (voter, spelling, tick) in drawn.sorted_by(vote => vote.2) {
    votes.push((voter, spellings[spelling], tick))
  }

  tally = tally_of(votes)
  expect tally.winner(:candidate) == model_winner(votes, 40, 40)
  expect tally.winner(:locked) == model_winner(votes, 30, 50)
  expect tally.winner(:decided) == model_winner(votes, 20, 60)
}
