# Deciding With Whoever Is Awake

Villagers keep one shared log of who has the hall on which night. It lives on their home computers,
which sleep unpredictably, so a majority of the members is rarely there. The computers therefore
decide by a majority of the voters that they actually heard.

This program has the rules that each computer follows, and a command that simulates a village with
sleepers, slow messages and liars. You write a plan of who is on when, and which nights they ask for.
It shows you what was decided, and whether the village stayed in agreement.

## Running a plan of your own
Save this plan as village.txt:

    # Three shifts that overlap, in a day of six rounds.
    member Rosa 0-3 every 6
    member Tom 2-5 every 6
    member Ula 4-7 every 6
    member Wim

    ask Rosa 14 0
    ask Tom 14 1
    ask Ula 9 1
    ask Ula 3 1
    withdraw Ula 3 2
    ask Wim 5 1

Build the program, and run the plan for six rounds:

    stet build
    tmp/main --plan village.txt --rounds 6

The run prints this:

    4 members, 0 lying, seed 1
    # voted   o on, but didn't vote   . asleep   ? liar   x liar caught voting twice
    Then come the honest votes, and the length of the log that listeners hold at each grade.

    round  RTUW  honest  candidate    locked   decided  newly decided
        1  #...       1          1         1         1  night 14 for Rosa
        2  #o..       1          1         1         1
        3  ##..       2          1         1         1
        4  .#o.       1          1         1         1
        5  .##.       2          2         2         2  night 9 for Ula
        6  o.#.       1          2         2         2

    The longest decided log has 2 bookings after 6 rounds.
    Rounds without a majority of all members: 6.
    Rounds that broke an assumption: none.
    All decided logs agree.

    Longest decided log:
      night 14 for Rosa
      night 9 for Ula
    Requests:
      Rosa, night 14: booked in round 1
      Tom, night 14: lost to Rosa in round 2
      Ula, night 9: booked in round 5
      Ula, night 3: withdrawn in round 2
      Wim, night 5: waiting

Rosa got night 14 before Tom's computer came on. Ula got one night and withdrew the other in time.
Wim's computer was never on, so he's still waiting.

The exit code is 1 if decided logs came to conflict, 2 for a wrong option or plan, and otherwise 0,
unless output is lost (101) or memory runs out (102).

## Reading the rounds
Time passes in *rounds*, whose ticks are numbered from 0 to 60. In each round, the computers that are
on propose bookings and vote on them. A *listener* is a computer that was on for the whole round, and
only listeners propose and vote in the next. So nobody votes in round 0, which isn't shown.

Each row has a symbol for each member, under their initial, and then the number of honest votes. The
next three columns give the number of bookings in the listeners' logs at each *grade*, which is how
sure a computer is of a log:

- Its **candidate** is the log that it adds its own bookings to when it proposes.
- Its **locked** log is surer. It only votes for logs that start with this one.
- Its **decided** log is final.

A range such as `18-19` means that listeners differ, and `-` means that there were none.

The rules assume that a message between honest computers takes at most 10 ticks, and that in each
round the honest voters outnumber the liars. A round that breaks either assumption is *marked*, with
a line that says `BROKEN`. That includes a round in which nobody votes.

From the first marked round on, agreement isn't guaranteed. Two decided logs may come to *conflict*,
by holding different bookings at the same place. The village has then *split*, and a line that says
`CONFLICT` shows where.

## Writing a plan
A plan has one statement on each line. Blank lines and those that start with `#` are skipped.

- `member NAME SPAN...` is an honest member, whose computer is on in just those spans. A span is
  `FROM-TO`, with both ends included, or `FROM-`, which never ends. An end is `ROUND` or
  `ROUND:TICK`, and a bare round is taken whole, from tick 0 to tick 60. `every N` repeats the spans
  every N rounds.
- `liar NAME` is a dishonest member. The liars act as one gang.
- `ask NAME NIGHT ROUND` has that member's computer want the night from the start of that round.
- `withdraw NAME NIGHT ROUND` has it stop wanting the night from the start of that round, even if
  it's asleep. That *covers* the member's asks for the night from earlier rounds. An ask in the same
  round or a later one is new.

A name is 1 to 20 ASCII letters, and matches in any case. Nights start at 1, and numbers go up to
1,000,000,000. A plan needs at least one honest member. A bad plan is refused with the number of its
first bad line.

## Reading the answers
Under `Requests:`, each ask has a line, in the plan's order. An ask is answered in the first round,
from the asking on, at whose end the asker's own decided log holds the night.

| The line says | It means | It may end with |
|-|-|-|
| `booked in round 1` | The asker's log gives them the night. | `too late to withdraw`, `DISPUTED` |
| `lost to Rosa in round 2` | The asker's log gives the night to Rosa. | `DISPUTED` |
| `withdrawn in round 2` | A withdrawal covers the ask, and this was the earliest. | `STILL HELD` |
| `waiting` | The ask has been neither answered nor withdrawn. | |

An ask that was lost before the round of its withdrawal keeps its `lost to` line. A withdrawal after
the run's last round does nothing.

**`too late to withdraw`** ends a `booked` line whose ask a withdrawal covers. A decided booking is
never taken back, and a night that was proposed before it was withdrawn can still be decided. Then
the member has the hall, and once their own computer has decided so, the ask reads `booked`. If they
had asked again by then, it's the new ask that does. A late withdrawal frees nothing.

**`STILL HELD`** warns that others have decided a withdrawn night for the member, though the member's
own computer hasn't. If all of a member's lines for a night read `withdrawn`, and any honest member's
final log gives it to them, each of those lines has this ending. An ask for a round after the run's
last doesn't count among their lines.

**`DISPUTED`** warns that the asker's log, up to and including the night, conflicts with some honest
member's final one. It comes last on its line. Like `STILL HELD`, it's the report's view from
outside, and not something that the asker's computer knows.

## Other runs
Without a plan, the village is drawn at random, and every member keeps asking for nights. Only such a
village takes `--members`, `--liars`, `--awake` and `--stay`. The other options work with a plan too.

    tmp/main                  # 26 members, 2 of them liars, each honest one on 40% of the time
    tmp/main --seed 2         # another run, since the same seed always gives the same one
    tmp/main --watch Ada      # also show how one member counted each round
    tmp/main --storms 100     # make messages late, and see the village split
    tmp/main --liars 8 --awake 30 --rounds 40    # let the liars outnumber the honest voters
    tmp/main --help

## Limits
- **Sleep alone can split a village, and nothing repairs a split.** After a round in which nobody
  votes, those who wake next may start again from an old log. The default village splits within 1,000
  rounds on 118 of seeds 1 to 200.
- **Even outnumbered liars can win nights that members wanted,** with no round marked.
- **A computer can only book if it's on for a whole round and the start of the next.** Otherwise its
  asks for free nights wait for ever.
- **A round takes longer as the log grows,** since messages carry whole logs. Without a plan, 2,000
  rounds take under a second, and 12,000 take 10 to 30 seconds, whether or not the village splits.
- **A large village is slow, and needs a lot of memory,** since everyone passes on every vote. Twenty
  rounds of 1,500 members take about 20 seconds. Memory grows with the square of the members (300 MB
  for 1,500, and over 3 GB for 10,000), and there's no limit on their number.
- **Time grows with the square of the nights that are wanted at once,** and depends on the village.
  100,000 took 11 seconds with one member and 62 with 26, and can take longer. A night that's waiting
  is proposed again in every round, so a split village pays that cost for as long as it runs.

## The protocol
A *node* is an honest member's computer. Clocks agree, and signatures are simulated. So is the
lottery that ranks the members afresh in each round.

| Tick | What a node does |
|-|-|
| 0 | Proposes its candidate log, with its owner's bookings added, if it wants a night that it hasn't decided, or is unheeded. |
| 10 | Votes for the proposal with the best lottery ticket that extends its lock, or else for the lock. |
| any | Echoes each voter's first vote, and a second one that differs, which catches that voter. |
| 40 | Its **candidate** is the longest log with a majority, from the votes heard by tick 40. |
| 50 | Its **lock** is the same, from the votes heard by tick 30. |
| 60 | It **decides** the same way, from the votes heard by tick 20. |

A majority is more than half of the voters heard so far, and a vote also backs its log's prefixes.
The widening windows leave time for echoes, so what one listener decides, every listener locks. Only
listeners keep their grades.

A listener is *unheeded* if it has decided bookings that the round didn't give the votes for a lock.
That takes a marked round, after which others may have missed them. By proposing them again, it lets
the others catch up.

## The code
Start with src/main.stet. NOTES.md has the rules that must always hold, and the choices that were
made where SPEC.md is silent.

| To find | Read, in src/ |
|-|-|
| The rules that a node follows | node.stet, tally.stet and standing.stet |
| What a run is asked to do | options.stet, plan.stet and scenario.stet |
| The simulator | village.stet, and then attendance.stet, wishes.stet, network.stet and liars.stet |
| What the rounds add up to | round.stet, audit.stet and findings.stet |
| What becomes of each ask | requests.stet |
| The printed text | report.stet and lists.stet |
| The proofs about whole runs | safety.stet, progress.stet and village.stet, with lemmas in proofs/ |

`stet prove` checks the proofs, and `stet test --scripts` runs all the tests. Most are beside their
modules. Those in src/runs/ check what the command prints, and the scripts in test/ try large runs.

## What's proved
These hold for any number of members and rounds, any pattern of sleep and any delays.

In every run:
- **Decided logs never conflict until a round is marked** (`agrees_until_marked` in
  src/village.stet). One marked round ends this guarantee for the rest of the run. The proof is of
  the real nodes on the simulated network. It lets the liars send anything but a forged honest vote,
  and the simulated ones are proved to forge none.
- If all the honest votes of an unmarked round start with the same bookings, every listener decides
  those, however low the turnout, unless it has already decided against them.
- A node tallies every member's vote for the current round that reaches it, first hand or as an echo.
  It echoes each one that changes its tally, and makes up none.
- Once a node has two different votes from a voter, that voter supports nothing in the grades that
  the node has yet to take in that round.
- A node never votes unless it has been awake since the previous round began, and it only votes for
  a log that extends its lock.
- A node never takes back a decided booking, even in a marked round, and no one log gives a night
  away twice.
- A node proposes only if it's unheeded, or wants a night that isn't in its own decided log. In
  either case it does, if it's still on after listening through the round before, and its proposal
  holds all that it has decided.
- Nobody is unheeded until a round is marked. With no liars, a listener whose decided log has gone
  further than another listener's along the same bookings is unheeded, if no message was late in that
  round.
- The report has a line for each assumption that a round broke, and counts just those rounds. It also
  has a line for the first round in which two decided logs conflict.

Under a plan:
- **No honest member gets a night that they never asked for,** even after a marked round. This relies
  on the simulated liars, who are proved to make up no booking for an honest member. The nodes
  wouldn't notice if they did.
- **A computer never adds a night to a proposal for an owner who has withdrawn it,** unless they've
  asked again (`take_turn` in src/village.stet). That doesn't make the night free. If it was proposed
  before, it can still be decided, since liars can propose it again, and so can any computer whose
  candidate holds it, even the owner's.
- **An ask is only answered from the asker's own decided log.** The answer gives the night's holder,
  and the first round, from the asking on, in which that log holds the night. An ask waits only if
  there's no such round.
- An ask counts as withdrawn only in the round of the earliest withdrawal that covers it, and is then
  never DISPUTED. Every covered ask counts so, except that:
  - one that was answered before that round keeps its answer;
  - one that the asker's own computer decides in their favor keeps that answer, if they hadn't asked
    again by then. What happens if they had is only tested.
- An answered ask that doesn't count as withdrawn is `booked` if the answer gives its member the
  night, and is otherwise lost. A booked one is `too late to withdraw` just when a withdrawal covers
  it.
- A withdrawn ask is `STILL HELD` just when some final decided log gives the night to the member, and
  every ask of theirs for it that the run reached counts as withdrawn.
- **Nothing is DISPUTED until a round is marked.**

**It isn't proved that anything new is ever decided.** That depends on the lottery.

The proofs stop at the simulator's edge: clocks agree, and a signature is just a rule that the liars
keep. Nor do they rule out a crash. Some indexes and arithmetic are only checked at run time, and a
run can use up its memory.

## What's only tested
- Nodes read proposals and choose the right one, the lottery is fair, and the log grows in the
  villages that were tried.
- With no liars, once everyone stays on and no message is late, every ask that stands is answered
  unless decided logs conflict, whatever rounds were marked before.
- A plan is read correctly, and its nights are wanted from the right round and proposed in order. A
  withdrawal leaves the other wishes alone.
- The report is given every round, ask and withdrawal. Its lines are worded and printed as described
  here, including `booked`, `lost to`, `withdrawn` and their endings, and the exit code is right.
- A real dispute is shown as DISPUTED.
- If a member withdraws, asks again and then gets the night, the new ask reads `booked` and the old
  one `withdrawn`.
- A seed repeats its run, and a set of sample runs, such as the one above, print exactly what's
  expected.
- Computers sleep, and messages are delayed, as the options or the plan ask. So it's only tested that
  a calm network leaves its rounds unmarked.
- Each of the liars' five tricks sends what it should.
- The rest of the report is right: attendance, the grades, what's newly decided, `--watch`, the
  summary and the lists.
- Large runs end in good time, and a split doesn't slow one that has no plan.

Beside the proofs, generated villages are checked round by round, against the gang and against liars
who send any mix of messages at any tick, and the grading is checked against a plain count.
Generated plans' hours, wishes and answers are checked against plain versions too.
