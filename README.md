# Deciding With Whoever Is Awake

Village computers that sleep unpredictably extend one shared log of who has the hall on which night.
No turnout is required: each node grades a proposal against the voters that it actually heard. This
is the nodes' rules, and a command that simulates them with delays, sleepers and liars.

## Running it
`stet build` writes the program to tmp/main.

    tmp/main                  # 26 members, 2 of them liars, each honest one on 40% of the time
    tmp/main --watch Ada      # also show how one member counted each round
    tmp/main --storms 100     # break the delay bound, and see the village split
    tmp/main --liars 8 --awake 30 --rounds 40    # let the liars outnumber the honest voters
    tmp/main --plan village.txt    # run your own village, as described below
    tmp/main --help

Here is part of `tmp/main --members 6 --liars 1 --awake 70 --rounds 4 --seed 3`:

    # voted   o on, but didn't vote   . asleep   ? liar   x liar caught voting twice
    Then come the honest votes, and the length of the log that listeners hold at each grade.

    round  ABCDEF  honest  candidate    locked   decided  newly decided
        1  oooo#x       1          0         0         0
           ^ BROKEN: 1 honest voter didn't outnumber 1 liar
        2  ###o#?       4          1         1         1  night 85 for Eli
        3  .####x       4          2         2         2  night 65 for Dot
        4  ..###?       3          3         3         3  night 19 for Cy

A *listener* is a node that was on for the whole round, and a range such as `18-19` means that
listeners differ. The exit code is 1 if decided logs came to conflict, 2 for a wrong option or
plan, and otherwise 0, unless output is lost (101) or memory runs out (102).

Messages carry whole logs, so a round takes longer as the log grows: 2,000 rounds take under a
second, and 12,000 take 10 to 30 seconds, whether or not the village splits. Everyone echoes every
vote, so 20 rounds of 1,500 members take about 20 seconds. Memory grows with the square of the members
(300 MB for 1,500, and over 3 GB for 10,000), and there's no limit on their number.

## Running your own village
`--plan FILE` takes the place of `--members`, `--liars`, `--awake` and `--stay`. A plan has one
statement on each line:

    # Three shifts that overlap, in a day of six rounds.
    member Rosa 0-3 every 6
    member Tom 2-5 every 6
    member Ula 4-7 every 6
    member Wim

    ask Rosa 14 0
    ask Tom 14 1
    ask Wim 5 1

- `member NAME SPAN...` is an honest member, whose computer is on in just those spans. A span is
  `FROM-TO`, with both ends included, or `FROM-`, which never ends. An end is `ROUND` or
  `ROUND:TICK`, and a bare round is taken whole, from tick 0 to tick 60. `every N` repeats the spans
  every N rounds.
- `liar NAME` is one of the gang.
- `ask NAME NIGHT ROUND` has that member's computer want the night from the start of that round.
- `withdraw NAME NIGHT ROUND` has it stop wanting the night from the start of that round, even if
  it's asleep. That covers the member's asks for the night from earlier rounds. An ask in the same
  round or a later one is new.

A name is 1 to 20 ASCII letters, and matches in any case. Numbers go up to 1,000,000,000. A bad plan
is refused with the number of its first bad line. After the summary, the run above ends with:

    Longest decided log:
      night 14 for Rosa
    Requests:
      Rosa, night 14: booked in round 1
      Tom, night 14: lost to Rosa in round 2
      Wim, night 5: waiting

Each ask is answered in the first round, from the asking on, at whose end the asker's own decided log
holds the night. `, DISPUTED` is added if that log, up to and including the night, conflicts with any
honest member's final one.

An ask that's covered by a withdrawal reads `withdrawn in round 3`, with the earliest such round, and
is never DISPUTED. One that was lost in an earlier round keeps its `lost to` line. A withdrawal after
the run's last round does nothing.

**A withdrawal can come too late.** A decided booking is never taken back, and a night that was
proposed before it was withdrawn can still be decided. Then the member has the hall, and once their
own computer has decided so, the ask reads `booked`. If they had asked again by then, it's the new
ask that does. A `booked` line whose ask a withdrawal covers ends with `, too late to withdraw`,
before any DISPUTED. A late withdrawal frees nothing, and no log entry gives a night back.

Others may have decided the night while the member's own computer hasn't. So if all of a member's
lines for a night read `withdrawn`, and any honest member's final log gives it to them, each of those
lines ends with `, STILL HELD`. An ask for a round after the run's last doesn't count among their
lines. Like DISPUTED, this is the report's view from outside.

Time grows with the square of the nights that are wanted at once, and depends on the village:
100,000 took 11 seconds with one member and 62 with 26, and can take longer. A night that's waiting
is proposed again in every round, so a split village pays that cost for as long as it runs.

## Limits
- **Sleep alone can split a village, and nothing repairs a split.** The default village splits within
  1,000 rounds on 118 of seeds 1 to 200. The report shows it as a CONFLICT.
- **Even outnumbered liars can win nights that members wanted,** with no round marked.
- **A computer can only book if it's on for a whole round and the start of the next.** Otherwise its
  asks for free nights wait for ever.

## The protocol
It assumes that a message between honest nodes takes at most 10 ticks, and that in each round the
honest voters outnumber the liars. A round that breaks either is marked BROKEN, and from then on
agreement isn't guaranteed. Clocks agree, and signatures and the lottery are simulated.

| Tick | What a node does |
|-|-|
| 0 | Proposes its candidate log, with its owner's bookings added, if it wants a night that it hasn't decided, or is unheeded. |
| 10 | Votes for the proposal with the best lottery ticket that extends its lock, or else for the lock. |
| any | Echoes each voter's first vote, and a second one that differs, which catches that voter. |
| 40 | Its **candidate** is the longest log with a majority, from the votes heard by tick 40. |
| 50 | Its **lock** is the same, from the votes heard by tick 30. |
| 60 | It **decides** the same way, from the votes heard by tick 20. |

A majority is more than half of the voters heard so far, and a vote also backs its log's prefixes.
The widening windows leave time for echoes, so what one listener decides, every listener locks. Only
listeners keep their grades, and only they propose and vote in the next round.

A listener is *unheeded* if it has decided bookings that the round didn't give the votes for a lock.
That takes a marked round, after which others may have missed them. By proposing them again, it lets
the others catch up.

The rules are in src/node.stet, src/tally.stet and src/standing.stet, and the simulator starts at
src/village.stet. Plans are read in src/plan.stet, and their asks are answered in src/requests.stet.
NOTES.md has the choices made where SPEC.md is silent.

## What's proved
These hold for any number of members and rounds, any pattern of sleep and any delays. A *marked*
round is one that the report calls BROKEN.

In every run:
- **Decided logs never conflict until a round is marked** (`agrees_until_marked` in
  src/village.stet). One marked round ends this guarantee for the rest of the run, and a round in
  which nobody votes is marked. The proof is of the real nodes on the simulated network. It lets the
  liars send anything but a forged honest vote, and the simulated ones are proved to forge none.
- If all the honest votes of an unmarked round start with the same bookings, every listener decides
  those, however low the turnout, unless it has already decided against them.
- A node tallies every member's vote for the current round that reaches it, first hand or as an echo.
  It echoes each one that changes its tally, and makes up none.
- Once a node has two different votes from a voter, that voter supports nothing in the grades that
  the node has yet to take in that round.
- A node never votes unless it has been awake since the previous round began, and it only votes for
  a log that extends its lock.
- A node never takes back a decided booking, even in a marked round, and no one log gives a night
  away twice.
- A node proposes only if it's unheeded, or wants a night that isn't in its own decided log. In
  either case it does, if it's still on after listening through the round before, and its proposal
  holds all that it has decided.
- Nobody is unheeded until a round is marked. With no liars, a listener whose decided log has gone
  further than another listener's along the same bookings is unheeded, if no message was late in that
  round.
- The report has a line for each assumption that a round broke, and counts just those rounds. It also
  has a line for the first round in which two decided logs conflict.

Under a plan:
- **No honest member gets a night that they never asked for,** even after a marked round. This relies
  on the simulated liars, who are proved to make up no booking for an honest member. The nodes
  wouldn't notice if they did.
- **A computer never adds a night to a proposal for an owner who has withdrawn it,** unless they've
  asked again (`take_turn` in src/village.stet). That doesn't make the night free. If it was proposed
  before, it can still be decided, since liars can propose it again, and so can any computer whose
  candidate holds it, even the owner's.
- **An ask is only answered from the asker's own decided log.** The answer gives the night's holder,
  and the first round, from the asking on, in which that log holds the night. An ask waits only if
  there's no such round.
- An ask counts as withdrawn only in the round of the earliest withdrawal that covers it, and is then
  never DISPUTED. Every covered ask counts so, except that:
  - one that was answered before that round keeps its answer;
  - one that the asker's own computer decides in their favor keeps that answer, if they hadn't asked
    again by then. What happens if they had is only tested.
- A withdrawal is found for just the asks that one covers, and that's what `too late to withdraw` goes
  by.
- A night counts as still held just when some final decided log gives it to the member, and every ask
  of theirs for it that the run reached counts as withdrawn.
- **Nothing is DISPUTED until a round is marked.**

**It isn't proved that anything new is ever decided.** That depends on the lottery.

The proofs stop at the simulator's edge: clocks agree, and a signature is just a rule that the liars
keep. Nor do they rule out a crash. Some indexes and arithmetic are only checked at run time, and a
run can use up its memory.

## What's only tested
- That nodes read proposals, their choice among them, the lottery, and that the log grows in the
  villages that were tried.
- That with no liars, once everyone stays on and no message is late, every ask that stands is
  answered unless decided logs conflict, whatever rounds were marked before.
- Reading a plan, and that its nights are wanted from the right round and proposed in order. That
  includes that a withdrawal leaves the other wishes alone.
- That the report is given every round, ask and withdrawal, and the wording and printing of all its
  lines, including `booked`, `lost to`, `withdrawn` and their endings. Also the exit code.
- That a real dispute is shown as DISPUTED.
- That if a member withdraws, asks again and then gets the night, the new ask reads `booked` and the
  old one `withdrawn`.
- That a run with no plan, or with no marked round, prints what it used to, apart from STILL HELD and
  `too late to withdraw`.
- That computers sleep, and messages are delayed, as the options or the plan ask. So it's only tested
  that a calm network leaves its rounds unmarked.
- That each of the liars' five tricks sends what it should.
- The rest of the report: attendance, the grades, the news, `--watch`, the summary and the lists.
- How long a run takes, and that a split doesn't slow one that has no plan.

Beside the proofs, generated villages are checked round by round, against the gang and against liars
who send any mix of messages at any tick, and the grading is checked against a plain count.
Generated plans' hours, wishes and answers are checked against plain versions too.
