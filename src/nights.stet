// How simulated members, honest or not, choose a night to ask for.
import random { Rng }
import ./bookings { BookingLog }

// The calendar grows with the log, so at least half of it is always free.
pub fn draw_free_night(log: BookingLog, edit rng: Rng) -> Size {
  loop {
    night = Size(rng.between(1, 2 * log.size() + 90))
    if not log.is_booked(night) { return night }
  }
}
