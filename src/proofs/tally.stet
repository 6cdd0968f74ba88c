part of tally

// Two majorities of one turnout share a voter, whose vote extends both logs.
proof fn majorities_agree(tally: Tally, grade: Grade, a: BookingLog, b: BookingLog) {
  require tally.has_majority(grade, a), tally.has_majority(grade, b)
  claim not a.conflicts_with(b)

  heard = tally.ballots.filter(ballot => is_heard_by(ballot, grade.taken_at))
  prove heard.count(ballot => supports(ballot, grade, a)) == tally.support(grade, a)
  prove heard.count(ballot => supports(ballot, grade, b)) == tally.support(grade, b)
  counts_overlap(heard, ballot => supports(ballot, grade, a), ballot => supports(ballot, grade, b))
}
