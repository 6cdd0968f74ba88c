test "honest members take the first places, and names match whatever their case" {
  text = "ask TOM 14 3\nliar Zed\nmember rosa\nliar every\nmember Tom\nask Rosa 2 0\nask tom 14 3"
  expect parse(text) == Plan {
    names: ["rosa", "Tom", "Zed", "every"],
    spans: [[], []],
    asks: [
      Ask { member: 1, night: 14, round: 3 },
      Ask { member: 0, night: 2, round: 0 },
      Ask { member: 1, night: 14, round: 3 },
    ],
  }
}

test "a withdrawal is read as an ask is, wherever its line is and whatever it covers" {
  most = 1_000_000_000
  parsed = parse("withdraw TOM {most} 0\nmember withdraw\nmember Tom\nwithdraw withdraw 1 {most}")
  expect parsed.asks == []
    and parsed.withdrawals == [
      Withdrawal { member: 1, night: most, round: 0 },
      Withdrawal { member: 0, night: 1, round: most },
    ]
}

test "blank lines, comments, tabs, CR LF and a byte-order mark change nothing" {
  expect parse("\u{feff}#x\r\n \t\r\n\t member\t\tRosa  0-1 \r\n  # member Tom\n#member Ula\n")
    == parse("member Rosa 0-1")
}

fn spans_of(words: Str) -> List<Span> { parse("member Rosa {words}").spans[0] }

test spans_of {
  "1-2"            => [Span { from: 61, to: 182, period: none }]
  "1:5-2:0"        => [Span { from: 66, to: 122, period: none }]
  "4:60-4"         => [Span { from: 304, to: 304, period: none }]
  "2- 0:07-0:7"    => [Span { from: 122, to: none, period: none }, Span { from: 7, to: 7, period: none }]
  "0-0 1- every 2" => [Span { from: 0, to: 60, period: 122 }, Span { from: 61, to: none, period: 122 }]
}

test "the longest name and the largest numbers are accepted" {
  name = "a".repeat(20)
  most = 1_000_000_000
  expect parse("member {name} {most}-{most}:60 every {most}\nask {name} {most} {most}") == Plan {
    names: [name],
    spans: [[Span { from: 61 * most, to: 61 * most + 60, period: 61 * most }]],
    asks: [Ask { member: 0, night: most, round: most }],
  }
}

fn error_in(text: Str) -> PlanError? {
  _ = parse(text) catch e { return e }
  none
}

test "anything else is a bad line" {
  cases: List<(Problem, List<Str>)> = [
    (:unknown_statement, ["Member Tom", "members Tom", "Tom", "\u{c}"]),
    (:bad_member, ["member", "member Tom every 2", "member Tom 0-1 every"]),
    (:bad_member, ["member Tom 0-1 every 6 3-4", "member Tom 0-1 every 2 every 3"]),
    (:bad_liar, ["liar", "liar Tom 0-"]),
    (:bad_ask, ["ask", "ask Rosa 1", "ask Rosa 1 1 1", "ask Rosa 1 1 # soon"]),
    (:bad_name, ["member Ada2", "member Zoë", "member 0-", "liar a_b", "ask R0sa 1 1"]),
    (:bad_name, ["member abcdefghijklmnopqrstu", "member Tom\u{c}0-"]),
    (:repeated_name, ["member ROSA", "liar rosa", "member Zed", "liar zed"]),
    (:bad_span, ["member Tom 3", "member Tom 0- # on", "member Tom 0-1 Every 2"]),
    (:backward_span, ["member Tom 3-2", "member Tom 0- 3:20-3:19"]),
    (:bad_round, ["member Tom -", "member Tom -3", "member Tom 1-2-3", "member Tom :5-"]),
    (:bad_round, ["member Tom 0-1000000001", "ask Rosa 1 -0", "ask Rosa 1 99999999999999999999"]),
    (:bad_tick, ["member Tom 0:61-", "member Tom 0-1:61", "member Tom 0:-", "member Tom 0:1:2-"]),
    (:bad_night, ["ask Rosa 0 1", "ask Rosa +1 1", "ask Rosa 1.0 1", "ask Rosa 1000000001 1"]),
    (:bad_period, ["member Tom 0-1 every 0", "member Tom 0-1 every 1000000001"]),
    (:liar_asks, ["ask Zed 1 1"]),
    (:stranger_asks, ["ask Tom 1 1", "withdraw Tom 1 1"]),
    (:liar_withdraws, ["withdraw Zed 1 1"]),
    (:unknown_statement, ["Withdraw Rosa 1 1"]),
    (:bad_withdrawal, ["withdraw", "withdraw Rosa 1", "withdraw Rosa 1 1 1"]),
    (:bad_name, ["withdraw R0sa 1 1"]),
    (:bad_night, ["withdraw Rosa 0 1", "withdraw Rosa 1000000001 1"]),
    (:bad_round, ["withdraw Rosa 1 -1", "withdraw Rosa 1 1000000001"]),
  ]
  for (problem, lines) in cases {
    for line in lines {
      expect error_in("member Rosa\nliar Zed\n\n{line}\n") == PlanError.bad_line(4, problem)
    }
  }
}

test error_in {
  "ask Tom 1 1\nnonsense\nmember Rosa" => PlanError.bad_line(1, :stranger_asks)
  "ask Tom 1 1\nnonsense\nmember Tom"  => PlanError.bad_line(2, :unknown_statement)
  "ask Tom 1 1\nmember Tom 3-2"        => PlanError.bad_line(2, :backward_span)
  "ask Tom 1 1\nliar Tom\nmember Tom"  => PlanError.bad_line(1, :liar_asks)
  "ask Tom 1 1\nmember Tom\nliar Tom"  => PlanError.bad_line(3, :repeated_name)
  "liar Zed\nnonsense"                 => PlanError.bad_line(2, :unknown_statement)
  "liar Zed"                           => PlanError.no_honest_member
  ""                                   => PlanError.no_honest_member
}

test "any lines of a plan's words are read or refused, and never panic" (lines: List<List<u8>>) {
  words = "member liar ask withdraw every a A b 0 1 0- 1:2-3 - : #".words().list()
  _ = error_in(lines.map(line => line.map(at => words[at % words.size]).join(" ")).join("\n"))
}
