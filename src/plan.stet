// Reads a plan: who is in a village, when their computers are on, and which nights they ask for.
import ./bookings { Booking, Member }
import ./hours { Span }
import ./timetable { Tick, last_tick, ticks_per_round }

const max_name_size = 20
const max_number = 1_000_000_000
const blanks = ascii_set(" \t")

// The member's computer wants the night from the start of the round.
pub data Ask { member: Member, night: Size, round: Size }

// The booking that would grant it.
pub fn Ask.booking(self) -> Booking { Booking { member: @member, night: @night } }

// From the start of the round, it no longer does. This covers the asks of earlier rounds.
pub data Withdrawal { member: Member, night: Size, round: Size }

pub data Plan {
  names: List<Text>,        // The honest members, and then the liars.
  spans: List<List<Span>>,  // For each honest member.
  asks: List<Ask>,          // In the file's order.
  withdrawals: List<Withdrawal> = [],
}
  where 1 <= spans.size <= names.size,
    every ask in asks { ask.member < spans.size },
    every withdrawal in withdrawals { withdrawal.member < spans.size }

// Whether the member has asked for the night by this round, and hasn't withdrawn it since.
pub spec fn Plan.wants(self, member: Member, night: Size, round: Int) -> Bool {
  any ask in @asks {
    ask.member == member
      and ask.night == night
      and ask.round <= round
      and every it in @withdrawals {
        not (it.member == member and it.night == night and ask.round < it.round <= round)
      }
  }
}

pub table Problem   | reason: LogLine {
  unknown_statement | "a statement starts with member, liar, ask or withdraw"
  bad_member        | "expected member NAME SPAN..., which may end with every N after a span"
  bad_liar          | "expected liar NAME"
  bad_ask           | "expected ask NAME NIGHT ROUND"
  bad_withdrawal    | "expected withdraw NAME NIGHT ROUND"
  bad_name          | "a name is 1 to 20 ASCII letters"
  repeated_name     | "that name is already declared"
  bad_span          | "a span is FROM-TO or FROM-"
  backward_span     | "a span can't end before it starts"
  bad_round         | "a round is a whole number from 0 to 1,000,000,000"
  bad_tick          | "a tick is a whole number from 0 to 60"
  bad_night         | "a night is a whole number from 1 to 1,000,000,000"
  bad_period        | "the N of every N is a whole number from 1 to 1,000,000,000"
  liar_asks         | "a liar can't ask for a night"
  liar_withdraws    | "a liar can't withdraw an ask"
  stranger_asks     | "no member has that name"
}

// Lines are numbered from 1.
pub type PlanError = bad_line(number: Int, Problem) | no_honest_member

pub PlanError is Shown {
  fn text(self) -> LogLine {
    match self {
      :bad_line(number, problem) => "line {number}: {problem.reason}"
      :no_honest_member => "the plan has no honest member"
    }
  }
}

// The first line to declare a name, and its place among the members unless it's a liar's.
data Declaration { at: Size, member: Member? }

// It fails with the first bad line.
pub fn parse(text: Str) -> Plan {
  lines = text.lines()
  declared = find_declarations(lines)
  var honest = List<Text>(), liars = List<Text>(), spans = List<List<Span>>()
  var asks = List<Ask>(), withdrawals = List<Withdrawal>()
  for at, line in lines {
    words = words_of(line)
    if words.is_empty() or words[0].starts_with("#") { continue }
    {
      match words {
        ["member", name, ..] => {
          honest.push(new_name(name, at, declared))
          spans.push(parse_spans(words[2..]))
        }
        ["liar", name] => liars.push(new_name(name, at, declared))
        ["ask", name, night, round] => {
          member = asker(name, declared, :liar_asks)
          asks.push(Ask { member, night: parse_night(night), round: parse_round(round) })
        }
        ["withdraw", name, night, round] => {
          member = asker(name, declared, :liar_withdraws)
          withdrawals.push(Withdrawal {
            member,
            night: parse_night(night),
            round: parse_round(round),
          })
        }
        ["member"] => fail Problem.bad_member
        ["liar", ..] => fail Problem.bad_liar
        ["ask", ..] => fail Problem.bad_ask
        ["withdraw", ..] => fail Problem.bad_withdrawal
        else => fail Problem.unknown_statement
      }
    } catch problem {
      fail PlanError.bad_line(at + 1, problem)
    }
  }

  if honest.is_empty() { fail PlanError.no_honest_member }
  Plan { names: honest + liars, spans, asks, withdrawals }
}

fn words_of(line: Str) -> List<Str> { line.split_in(blanks).filter(word => not word.is_empty()) }

// An ask may come before its member's line. The names are in lower case. A line declares its name
// even if the rest of it is bad, so that it gets the blame, and not an earlier ask.
fn find_declarations(lines: [Str]) -> Map<Text, Declaration> {
  var declared = Map<Text, Declaration>(), honest: Size = 0
  for at, line in lines {
    [keyword, name, ..] = words_of(line) else continue
    key = name.lower_ascii()
    if declared.has(key) { continue }
    if keyword == "liar" { declared[key] = Declaration { at, member: none } }
    if keyword == "member" {
      declared[key] = Declaration { at, member: honest }
      honest += 1
    }
  }

  declared
}

fn look_up(name: Str, declared: Map<Text, Declaration>) -> Declaration? {
  if name.size > max_name_size or not name.bytes.all(byte => byte.is_letter()) {
    fail Problem.bad_name
  }

  declared.get(name.lower_ascii())
}

fn new_name(name: Str, at: Size, declared: Map<Text, Declaration>) -> Text {
  if look_up(name, declared)?.at != at { fail Problem.repeated_name }
  name
}

fn asker(name: Str, declared: Map<Text, Declaration>, if_liar: Problem) -> Member {
  declaration = look_up(name, declared) else fail Problem.stranger_asks
  declaration.member else fail if_liar
}

fn parse_spans(words: [Str]) -> List<Span> {
  at = words.find("every") else return words.map(word => parse_span(word, none))
  if at == 0 or at != words.size - 2 { fail Problem.bad_member }
  period = parse_number(words[at + 1], 1, :bad_period) * ticks_per_round
  words[..at].map(word => parse_span(word, period))
}

fn parse_span(word: Str, period: Size?) -> Span {
  (start, some(end)) = word.cut('-') else fail Problem.bad_span
  from = parse_time(start, 0)
  if end.is_empty() { return Span { from, to: none, period } }
  to = parse_time(end, last_tick)
  if to < from { fail Problem.backward_span }
  Span { from, to, period }
}

// Reads ROUND:TICK, or a ROUND that stands for its `bare_tick`.
fn parse_time(text: Str, bare_tick: Tick) -> Size {
  (round, tick) = text.cut(':')
  start = parse_round(round) * ticks_per_round
  digits = tick else return start + bare_tick
  start + (digits.parse_digits_max(10, last_tick) else fail Problem.bad_tick)
}

fn parse_night(text: Str) -> Size { parse_number(text, 1, :bad_night) }

fn parse_round(text: Str) -> Size { parse_number(text, 0, :bad_round) }

fn parse_number(text: Str, least: Size, problem: Problem) -> Size {
  number = text.parse_digits_max(10, max_number) else fail problem
  if number < least { fail problem }
  number
}
