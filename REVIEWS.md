# Reviews

## 2027-01-09, of 37740b3

### Bug: a village whose logs agree can stop deciding for good
Run `tmp/main --plan village.txt --rounds 10000`, with:

    member Rosa 0-1 3-
    member Tom 3-
    ask Rosa 14 1
    ask Tom 15 5

- **The right answer:** Tom gets night 15 soon after round 5. Nobody else wants it, there's no liar,
  and from round 4 on both computers vote in every round and no round is marked. NOTES.md's rule 5
  says that whoever is awake can decide. Rounds 2 and 3 are marked, since nobody votes in them, but
  README.md only gives up agreement after that, and NOTES.md only lets a *split* village stop.
- **What it did:** nothing is decided in 9,997 unmarked rounds, and Tom never learns of night 14
  either. The run ends with `All decided logs agree.` and `Tom, night 15: waiting`, and exits 0.
- Seeds 1 to 200 all do it, and so does a village with two members on each of these hours. If Rosa
  asks for another night in round 900, Tom gets his in round 902.

### For the owner to decide
README.md or NOTES.md names each of these, so they aren't counted as bugs. Each can hurt a user.

1. **A member can be told `withdrawn` and still hold the hall.** With `member Rosa 0-1:20`,
   `member Tom 0-`, `ask Rosa 14 1`, `withdraw Rosa 14 2` and `ask Tom 14 3`, Rosa reads
   `withdrawn in round 2` and Tom reads `lost to Rosa in round 3`. No round is marked. Each thinks
   that the night isn't theirs, so the hall stands empty.
2. **A booked night can't be given up,** though that's the ticket's called-off party. With Rosa and
   Tom on `0-`, `ask Rosa 14 1`, `withdraw Rosa 14 5` and `ask Tom 14 6`, Rosa reads
   `booked in round 1`, with no word of her withdrawal, and Tom loses to her. This and the case above
   are the open question in NOTES.md.
3. **One outnumbered liar can undo a withdrawal that came in time.** Take Rosa, Tom and Ula on `0-`,
   `liar Zed`, `ask Rosa 114 1`, `withdraw Rosa 114 2`, `ask Tom 114 6` and `--seed 187`. Every honest
   log is empty at every grade until round 5, when the gang gets night 114 decided for Rosa. Tom loses
   it, and no round is marked. Of seeds 1 to 2,000, 131 first decide it after the withdrawal. The
   ticket let the idle gang stand, but it also says that a withdrawn night is free.
4. **Sleep alone can give a night away twice.** With `member Rosa 0-1`, `member Tom 2-`,
   `ask Rosa 14 1` and `ask Tom 14 3`, both read `booked`. The report does mark round 2, show the
   conflict and add DISPUTED. The owner settled this earlier, but any village whose computers are all
   off overnight runs the risk.

### What else was tried, with no bug found
- 10,000 drawn plans, with spans to the tick, liars, storms and withdrawals. Attendance and the marks
  for too few voters matched a separate model. So did every `Requests:` line of the 9,616 runs that
  didn't split, given the log that `--watch` showed for each asker. The 4,042 unmarked runs had no
  conflict and nothing DISPUTED.
- Odd plans: the limits of each number, broken spans, keywords as names, CR LF, a byte-order mark and
  stray bytes in comments. A plan through a link or a pipe, and a report fed back in as a plan.
- The limits of the options, a full output device, and README.md's examples.
- Size: 200 members with 3,650 asks take 8 seconds for 1,000 rounds. README.md's times held, but for
  100,000 nights wanted at once. Those took 10 seconds with one member and 100 with 26, where it says
  about 20. No real hall has that many nights.

## 2027-01-09, of 025bf33
The code is the same as in the review above, whose bug is still there. This one looked at split
villages, runs with no plan, and long runs.

### Bug: once a village splits, a run of seconds takes minutes
Run `tmp/main --members 100 --awake 100 --rounds 2000 --storms 1`.

- **The right answer:** about 16 seconds, which is what the same run takes without `--storms 1`.
  README.md says that a round takes longer as the log grows, and this log is the shorter one, with
  628 bookings against 2,023. Seeing a village split is what README.md offers `--storms` for.
- **What it did:** it took 412 seconds. The 614 rounds before the conflict take under 4 seconds. Each
  one after it takes about 50 times as long, though they add only 7 bookings in all.
- It needs no storm and no large village. `tmp/main --liars 6 --awake 70 --rounds 12000` has the
  usual 26 members and took 262 seconds, where README.md says that 12,000 rounds take 10 to 30. Its
  5,598 rounds before the conflict take 4 seconds. With `--liars 0` it doesn't split, and takes 14.
  `--liars 8 --awake 80 --rounds 12000` took 141 seconds.

### For the owner to decide
README.md or NOTES.md allows each of these, so they aren't counted as bugs.

1. **An outnumbered gang can take a good part of the calendar.** Take ten members on `0-` and two
   liars, with each night N from 1 to 365 asked for in round N, by the members in turn. In 400 rounds
   of seeds 1, 2 and 3, the members lose 50, 62 and 49 of their nights to the liars. No round is
   marked.
2. **The default village usually splits if it's left to run,** and nothing repairs that. Of seeds 1
   to 200, 3 split within 20 rounds, 17 within 100 and 118 within 1,000. The report shows it.
3. **A member whose hours are too short can never book, and isn't told why.** With
   `member Rosa 0:30-1:60 every 3`, `member Tom 0-` and `ask Rosa 14 1`, Rosa listens through a whole
   round each time, but is off when the next begins. After 3,000 unmarked rounds she reads `waiting`.

### What else was tried, with no bug found
- 10,000 drawn runs with storms, long delays and liars, of which 1,891 split and 2,927 had no plan.
  A separate script worked out each report from the nodes' own logs and tallies. The rows, marks,
  CONFLICT lines, `--watch` grades, summaries and exit codes all matched. So did the longest log and
  every request, with its DISPUTED, including those of the 1,122 plans that split.
- In those plans, no night read `booked` without DISPUTED while someone else held it, and no asker's
  own final log gave them a night without a `booked` line.
- The lottery favors no place, among 5 members over 3,000 seeds or 26 over 2,600 rounds. Storms come
  as often as `--storms` asks.
- Repeated options, numbers such as `0x10` and `1_0`, odd file names, a folder, an empty or UTF-16
  plan, and comments that end in half a character or hold other kinds of line break.
- Villages of 26 that didn't split kept to README.md's times. A year's plan for one takes 11 seconds
  and 15 MB for 50,000 rounds.
