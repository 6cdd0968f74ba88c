# Notes

## Open questions about the spec
- **What is the required honest share?** The spec doesn't say. Here, in every round, the honest
  nodes that vote must outnumber all the liars. Sleepers and listeners count for neither side.
- **Does catching a voter undo a grade that was already taken?** Here it doesn't. Each grade is
  taken at its own tick, and leaves out the voters caught by then. Undoing a lock would be unsafe,
  since a neighbor who hadn't yet heard the evidence may have decided on it. So a node can hold a
  lock that a caught voter supported, as Ada does in round 6 of
  `--members 5 --liars 2 --awake 100 --watch Ada`.
- **Is an echo "taking part"?** Here it isn't. A waking node neither proposes nor votes, but it
  echoes while it listens, since the grades that it takes are only safe if others hear what it heard.
- **Should a village survive a round in which nobody votes?** Here that round is marked, and those
  who wake next may start again from an old log. So sleep alone can split a village, with no liar and
  no late message, as in `--liars 0 --awake 20 --seed 7`. Pausing until the last listeners are back
  would be safer, but then not everyone who's awake could decide.
- **Should a split village recover?** Here it doesn't, since no decision is taken back, and it can go
  on splitting in unmarked rounds. `--rounds 12000` splits in round 2406, and its longest log gains
  just 6 bookings after round 4000. Recovery would need a rule for whose bookings are lost.
- **Who may book what?** Here a node votes for any proposal that extends its lock. A liar with the
  best ticket could book a whole year at once, or book in an honest member's name, though the
  simulated ones don't. Signed bookings and a limit for each proposal would stop that.
- **Should the size of a run be limited?** Here it isn't, so a large --members can use up the
  machine's memory. So can a --delay far over the bound, since every packet is kept until it arrives:
  `--delay 1000000000 --rounds 10000` takes 700 MB.

## Rules that must always hold
1. While delays stay within the bound and honest voters outnumber the liars, no two villagers ever
   hold decided logs that conflict.
2. A voter caught backing two proposals supports neither.
3. A waking node never votes until it has listened through a complete round.
4. A booking that my computer has decided is never taken back, and no log gives a night away twice.
5. Whoever is awake can decide. A majority of all members is never needed.
6. Every round that broke an assumption is marked, and a conflict is never hidden.

## Other rules
- Round 0 is silent and isn't shown. Everyone listens through it, so even founders keep rule 3.
- A node that misses a single tick has to listen through a complete round again. What arrives while
  it sleeps is lost.
- A caught voter still counts in the turnout, and is only shut out for that round.
- A node keeps only the first proposal that it hears from each member in a round.
- A node never locks or votes against its own decided log, even in a broken round. So nothing repairs
  a conflict, and a split village may stop deciding for good.
- A conflict can first appear some rounds after the broken round that caused it.
- A late message marks the round in which it was sent, even if it was for a sleeper. Messages to and
  from liars mark nothing.
- A storm parts the honest members into two halves, drawn afresh each time, and adds 10 to 61 ticks
  to what's sent between them. With just one honest member, it holds nothing up.
- The liars are the last members. They never sleep, and count against the honest share even when
  they're silent. Their bookings are as valid as anyone's, if they're decided.
- A round is "without a majority of all members" if its honest voters and all the liars together are
  at most half of the members.
- "Newly decided" follows the longest decided log. After a conflict, it leaves out what a shorter
  fork decides until that overtakes, and then lists all the bookings in which the two differ.
- Each villager asks for one night at a time, and picks another once it's decided who has it.
