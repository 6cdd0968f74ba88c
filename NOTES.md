# Notes

## Open questions about the spec
- **Should a `lost to` line warn that a fork gives its member the night?** After a split, Rosa's own
  log can give a night to Ula while Tom's gives it to Rosa. If she withdraws it after losing it, she
  "holds a night that she withdrew", but STILL HELD is only for lines that all read `withdrawn`. So
  she reads `lost to Ula`, with DISPUTED as her only sign.

## Rules that must always hold
1. While delays stay within the bound and honest voters outnumber the liars, no two villagers ever
   hold decided logs that conflict.
2. A voter caught backing two proposals supports neither.
3. A waking node never votes until it has listened through a complete round.
4. A booking that my computer has decided is never taken back, and no log gives a night away twice.
5. Whoever is awake can decide. A majority of all members is never needed.
6. Every round that broke an assumption is marked, and a conflict is never hidden.
7. Nobody is told "booked" or "lost" unless their own computer decided so.
8. Under a plan, no honest member gets a night that they didn't ask for.
9. Under any plan, decided logs never conflict, and nothing is DISPUTED, unless a round was marked.
10. Without `--plan`, a seed's run prints what it did before there were plans.
11. A computer never adds a night to a proposal for an owner who has withdrawn it, unless they've
    asked again.
12. Until a round is marked, only a computer that wants a night proposes. So a plan with no marked
    round prints the report that it always did, apart from STILL HELD and `too late to withdraw`.
13. In a village with no liars, once everyone stays on and no message is late, no ask waits for ever
    unless decided logs conflict, whatever rounds were marked before.
14. Whoever holds a night that they withdrew can see so in their own lines, unless they've asked for
    it again.

## Other rules
- The required honest share is that, in every round, the honest nodes that vote outnumber all the
  liars. Sleepers and listeners count for neither side.
- Catching a voter doesn't undo a grade that was already taken, so a node can hold a lock that a
  caught voter supported.
- A waking node neither proposes nor votes, but it echoes while it listens.
- A round in which nobody votes is marked, and those who wake next may start again from an old log.
  So sleep alone can split a village, with no liar and no late message.
- A node votes for any proposal that extends its lock. It doesn't check how many nights that books,
  or in whose name. The simulated liars book one at a time, and only for the gang.
- Nothing limits the size of a run, so a large village or --delay can use up the machine's memory.
- Round 0 is silent and isn't shown. Everyone listens through it, so even founders keep rule 3.
- A node that misses a single tick has to listen through a complete round again. What arrives while
  it sleeps is lost.
- A caught voter still counts in the turnout, and is only shut out for that round.
- A node keeps only the first proposal that it hears from each member in a round.
- A node never locks or votes against its own decided log, even in a broken round. So nothing repairs
  a conflict, and a split village may stop deciding for good, or go on splitting in unmarked rounds.
- A conflict can first appear some rounds after the broken round that caused it.
- A late message marks the round in which it was sent, even if it was for a sleeper. Messages to and
  from liars mark nothing.
- A storm parts the honest members into two halves, drawn afresh each time, and adds 10 to 61 ticks
  to what's sent between them. With just one honest member, it holds nothing up.
- The liars are the last members. They never sleep, and count against the honest share even when
  they're silent. Their bookings are as valid as anyone's, if they're decided.
- The gang builds on the last honest proposal, however old. So in an idle village it seldom adds more
  than one booking, and it can get a night decided that was proposed and then withdrawn.
- A round is "without a majority of all members" if its honest voters and all the liars together are
  at most half of the members.
- "Newly decided" follows the longest decided log. After a conflict, it leaves out what a shorter
  fork decides until that overtakes, and then lists all the bookings in which the two differ.
- Without a plan, each villager asks for one night at a time, and picks another once it's decided who
  has it. With one, they want only what it asks and hasn't withdrawn.
- A proposal adds all the wanted nights that are free, by the round of asking and then by line. A
  computer that wants none still votes. If it proposes, it adds nothing, and can win the lottery, so
  others' asks may take a round or so longer after a marked round.
- Those who missed a booking aren't made to wait for it. If they're most of the voters and one of
  their proposals wins first, they decide against it, and the village splits.
- A withdrawal sends no message and changes no log. A computer still builds on a candidate, and votes
  for a proposal, that already holds its owner's withdrawn night.
- A plan's keywords are in lower case, and any of them can also be a name. A number is just digits,
  with no sign. A `#` after a statement doesn't start a comment.
- A plan may have CR LF line ends and a byte-order mark, and its comments may hold any bytes.
- A name belongs to the first line that declares it, even if the rest of that line is bad. So that
  line is blamed, and not an earlier ask or withdrawal by the member.
- A request is answered from the asker's own decided log, even in a round that they slept through.
- An ask for a round after the run's last is `waiting`, even if the asker's log holds the night. A
  request that's waiting is never DISPUTED.
- If a member withdraws, and has asked again by the time that their computer decides the night for
  them, the new ask is the one that's `booked`, whichever of the two was proposed.
- A `booked` or `lost to` line that outlasts a withdrawal can be DISPUTED like any other.
