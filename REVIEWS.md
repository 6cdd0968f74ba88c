# Reviews

## 2027-01-09, of 37740b3

### Bug: a village whose logs agree can stop deciding for good
Run `tmp/main --plan village.txt --rounds 10000`, with:

    member Rosa 0-1 3-
    member Tom 3-
    ask Rosa 14 1
    ask Tom 15 5

- **The right answer:** Tom gets night 15 soon after round 5. Nobody else wants it, there's no liar,
  and from round 4 on both computers vote in every round and no round is marked. NOTES.md's rule 5
  says that whoever is awake can decide. Rounds 2 and 3 are marked, since nobody votes in them, but
  README.md only gives up agreement after that, and NOTES.md only lets a *split* village stop.
- **What it did:** nothing is decided in 9,997 unmarked rounds, and Tom never learns of night 14
  either. The run ends with `All decided logs agree.` and `Tom, night 15: waiting`, and exits 0.
- Seeds 1 to 200 all do it, and so does a village with two members on each of these hours. If Rosa
  asks for another night in round 900, Tom gets his in round 902.

### For the owner to decide
README.md or NOTES.md names each of these, so they aren't counted as bugs. Each can hurt a user.

1. **A member can be told `withdrawn` and still hold the hall.** With `member Rosa 0-1:20`,
   `member Tom 0-`, `ask Rosa 14 1`, `withdraw Rosa 14 2` and `ask Tom 14 3`, Rosa reads
   `withdrawn in round 2` and Tom reads `lost to Rosa in round 3`. No round is marked. Each thinks
   that the night isn't theirs, so the hall stands empty.
2. **A booked night can't be given up,** though that's the ticket's called-off party. With Rosa and
   Tom on `0-`, `ask Rosa 14 1`, `withdraw Rosa 14 5` and `ask Tom 14 6`, Rosa reads
   `booked in round 1`, with no word of her withdrawal, and Tom loses to her. This and the case above
   are the open question in NOTES.md.
3. **One outnumbered liar can undo a withdrawal that came in time.** Take Rosa, Tom and Ula on `0-`,
   `liar Zed`, `ask Rosa 114 1`, `withdraw Rosa 114 2`, `ask Tom 114 6` and `--seed 187`. Every honest
   log is empty at every grade until round 5, when the gang gets night 114 decided for Rosa. Tom loses
   it, and no round is marked. Of seeds 1 to 2,000, 131 first decide it after the withdrawal. The
   ticket let the idle gang stand, but it also says that a withdrawn night is free.
4. **Sleep alone can give a night away twice.** With `member Rosa 0-1`, `member Tom 2-`,
   `ask Rosa 14 1` and `ask Tom 14 3`, both read `booked`. The report does mark round 2, show the
   conflict and add DISPUTED. The owner settled this earlier, but any village whose computers are all
   off overnight runs the risk.

### What else was tried, with no bug found
- 10,000 drawn plans, with spans to the tick, liars, storms and withdrawals. Attendance and the marks
  for too few voters matched a separate model. So did every `Requests:` line of the 9,616 runs that
  didn't split, given the log that `--watch` showed for each asker. The 4,042 unmarked runs had no
  conflict and nothing DISPUTED.
- Odd plans: the limits of each number, broken spans, keywords as names, CR LF, a byte-order mark and
  stray bytes in comments. A plan through a link or a pipe, and a report fed back in as a plan.
- The limits of the options, a full output device, and README.md's examples.
- Size: 200 members with 3,650 asks take 8 seconds for 1,000 rounds. README.md's times held, but for
  100,000 nights wanted at once. Those took 10 seconds with one member and 100 with 26, where it says
  about 20. No real hall has that many nights.
