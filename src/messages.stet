// What nodes send each other. Votes and proposals count as signed: anyone can pass one on, but the
// simulator lets nobody make one in an honest member's name.
import ./bookings { Booking, BookingLog, Member }

pub data Proposal { round: Size, proposer: Member, log: BookingLog }

pub data Vote { round: Size, voter: Member, log: BookingLog }

// All that one node has to say in one tick.
pub data Packet { proposal: Proposal? = none, vote: Vote? = none, echoes: List<Vote> = [] }

pub fn Packet.is_empty(self) -> Bool { @proposal is none and @vote is none and @echoes.is_empty() }

// A vote counts the same whether it comes first hand or as an echo.
pub spec fn Packet.carries(self, vote: Vote) -> Bool { @vote == vote or @echoes.has(vote) }

pub spec fn is_in(inbox: [Frozen<Packet>], vote: Vote) -> Bool {
  any packet in inbox { packet.carries(vote) }
}

pub spec fn Packet.holds(self, booking: Booking) -> Bool {
  (@proposal is some(proposal) and proposal.log.holds(booking))
    or (@vote is some(vote) and vote.log.holds(booking))
    or any echo in @echoes { echo.log.holds(booking) }
}

pub spec fn is_held_in(inbox: [Frozen<Packet>], booking: Booking) -> Bool {
  any packet in inbox { packet.holds(booking) }
}
