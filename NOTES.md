# Notes

## Rules that must always hold
1. With or without a plan, no two decided logs conflict, and nothing is DISPUTED, while delays stay
   within the bound and the honest voters of each round outnumber all the liars.
2. Every round that broke one of those assumptions is marked, and a conflict is never hidden.
3. A voter caught backing two proposals supports neither.
4. A waking node never votes until it has listened through a complete round.
5. A booking that a computer has decided is never taken back, and no log gives a night away twice.
6. Whoever is awake can decide, so a majority of all members is never needed. With no liars, once
   everyone stays on and no message is late, no ask waits for ever unless decided logs conflict,
   whatever rounds were marked before.
7. Until a round is marked, only a computer that wants a night proposes.
8. Under a plan, no honest member gets a night that they didn't ask for, and a computer never adds a
   night to a proposal for an owner who has withdrawn it, unless they've asked again.
9. Nobody is told "booked" or "lost" unless their own computer decided so.
10. Whoever holds a night that they withdrew can see so in their own lines, unless they've asked for
    it again. The exception is that after a split, a `lost to` line warns only by DISPUTED, even if
    another fork gives its member the night.

## Other rules
### Nodes
- A node that misses a single tick has to listen through a complete round again, though it echoes
  meanwhile. What arrives while it sleeps is lost.
- A caught voter still counts in the turnout, and is only shut out for that round. A grade that was
  already taken stands, so a node can hold a lock that a caught voter supported.
- A node keeps only the first proposal that it hears from each member in a round. It doesn't check
  how many nights that books, or in whose name.
- Without a plan, each villager wants one night at a time, and picks another once it's decided who
  has it.
- A proposal adds all the wanted nights that are free, by the round of asking and then by line. A
  computer that wants none still votes. If it proposes, it adds nothing, and can win the lottery, so
  others' asks may take a round or so longer after a marked round.
- A withdrawal sends no message, and a computer still votes for a proposal that holds its owner's
  withdrawn night.

### Splits
- Those who missed a booking aren't made to wait for it. If they're most of the voters and one of
  their proposals wins first, they decide against it, and the village splits. So a conflict can first
  appear some rounds after the marked round that caused it.
- A node never locks or votes against its own decided log, even in a marked round. So a split village
  may stop deciding for good, or go on splitting in unmarked rounds.

### Liars and the network
- The liars are the last members. They never sleep, and count against the honest share even when
  they're silent. Honest members who don't vote count for neither side.
- The liars book one night at a time, and only for the gang. Their bookings are as valid as anyone's,
  if they're decided.
- The gang builds on the last honest proposal, however old. So in an idle village it seldom adds more
  than one booking.
- A late message marks the round in which it was sent, even if it was for a sleeper. Messages to and
  from liars mark nothing.
- A storm parts the honest members into two halves, drawn afresh each time, and adds 10 to 61 ticks
  to what's sent between them. With just one honest member, it holds nothing up.
- Nothing limits --delay, so a large one can use up the machine's memory.

### Plans
- A plan's keywords are in lower case, and any of them can also be a name. A number is just digits,
  with no sign. A `#` after a statement doesn't start a comment.
- A plan may have CR LF line ends and a byte-order mark, and its comments may hold any bytes.
- A name belongs to the first line that declares it, even if the rest of that line is bad. So that
  line is blamed, and not an earlier ask or withdrawal by the member.

### The report
- A round is "without a majority of all members" if its honest voters and all the liars together are
  at most half of the members.
- "Newly decided" follows the longest decided log. After a conflict, it leaves out what a shorter
  fork decides until that overtakes, and then lists all the bookings in which the two differ.
- An ask can be answered in a round that its asker slept through.
- An ask for a round after the run's last is `waiting`, even if the asker's log holds the night.
- If a member withdraws, and has asked again by the time that their computer decides the night for
  them, it makes no difference which of the two asks was proposed.
