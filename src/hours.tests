type Time = Int where 0 <= it <= 25
type Period = Int where 1 <= it <= 25

// The plain way: try the span and each of its repeats.
fn covers(span: Span, now: Size) -> Bool {
  repeats = if span.period is none { 0 } else { now }
  any repeat in 0..=repeats {
    time = now - repeat * (span.period else 0)
    span.from <= time and time <= (span.to else time)
  }
}

test "a computer is on in just its spans and their repeats" (drawn: List<(Time, Time?, Period?)>) {
  spans =
    drawn.map(((from, length, period)) => Span { from, to: length.map(it => from + it), period })
  var hours = Hours.new(spans)
  for now in 0..100 {
    expect hours.is_on_at(now) == spans.any(span => covers(span, now))
  }
}

fn strip(spans: [(Size, Size?, Size?)]) -> Text {
  var hours = Hours.new(spans.map(((from, to, period)) => Span { from, to, period }))
  List.filled_by(12, now => if hours.is_on_at(now) { "#" } else { "." }).join("")
}

test strip {
  []                              => "............"
  [(3, 4, none), (1, 2, none)]    => ".####......."
  [(1, 8, none), (2, 3, none)]    => ".########..."
  [(2, none, none), (3, 4, none)] => "..##########"
  [(4, 5, 3)]                     => "....##.##.##"
  [(2, 6, 2)]                     => "..##########"
}
