// The hours that a plan gives one computer.

// A stretch of time in ticks, with both ends included. If it has a period, it comes again that many
// ticks later, and so on for ever.
pub data Span { from: Size, to: Size?, period: Size? }

// Steps through the spans as time passes, so that a tick only costs as much as those that start in
// it.
pub type Hours {
  waiting: Heap<Span>,  // Those that haven't started yet.
  off_from: Size? = 0,  // When all that have started are over. It's none if one never ends.
}

pub fn Hours.new(spans: [Span]) -> Hours { Hours { waiting: Heap.of(copy spans, starts_before) } }

fn starts_before(a: Span, b: Span) -> Bool { a.from < b.from }

// Moves on to `now`, which can't be before the last call's, and says whether the computer is on.
pub fn Hours.is_on_at(edit self, now: Size) -> Bool {
  while @waiting.peek() is some(span) and span.from <= now {
    @waiting.pop(starts_before)
    @off_from = if (@off_from, span.to) is (some(off), some(to)) { max(off, to + 1) } else { none }
    if span.period is some(period) {
      next = Span { from: span.from + period, to: span.to.map(to => to + period), period }
      @waiting.push(next, starts_before)
    }
  }

  off = @off_from else return true
  now < off
}
