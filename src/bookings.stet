// The log that the villagers share: who has the village hall on which night.

// Members are numbered from 0.
pub type Member = Size

pub data Booking { member: Member, night: Size }

// Messages carry whole logs, so copies share their bookings.
pub type BookingLog { pub readonly bookings: Frozen<List<Booking>> }
  // No log gives a night away twice.
  claim every later in 0..@bookings.size {
    every earlier in 0..later { @bookings[earlier].night != @bookings[later].night }
  }

pub fn BookingLog.empty() -> BookingLog { BookingLog { bookings: Frozen.of([]) } }

pub fn BookingLog.size(self) -> Size { @bookings.size }

pub fn BookingLog.is_booked(self, night: Size) -> Bool {
  @bookings.any(booking => booking.night == night)
}

pub spec fn BookingLog.holds(self, booking: Booking) -> Bool { @bookings.has(booking) }

pub fn BookingLog.has_at(self, at: Size, booking: Booking) -> Bool { @bookings.get(at) == booking }

// Adds the booking at the end, unless its night is taken.
pub fn BookingLog.book(edit self, booking: Booking) {
  claim @extends(old self)
  claim if not (old self).is_booked(booking.night) { @bookings.last() == booking }
  claim every held in @bookings { held == booking or (old self).holds(held) }

  if not @is_booked(booking.night) { @bookings.edit_value(bookings => bookings.push(booking)) }
}

pub fn BookingLog.prefix(self, size: Size) -> BookingLog {
  require size <= @size()
  claim result.size() == size and @extends(result)

  if size == @size() { self } else { BookingLog { bookings: Frozen.of(copy @bookings[..size]) } }
}

// Whether this log is `prefix`, followed by any number of bookings or by none.
pub fn BookingLog.extends(self, prefix: BookingLog) -> Bool {
  claim result
    == (prefix.size() <= @size()
      and every at in 0..prefix.size() { @bookings[at] == prefix.bookings[at] })

  // Rivals share a long history and differ at the end, so look there first.
  if prefix.bookings.last() is some(last) and @bookings.get(prefix.size() - 1) != last {
    return false
  }

  @bookings.starts_with(prefix.bookings)
}

// This is `==`, but it tells rivals apart without reading their history.
pub fn BookingLog.is_same_as(self, other: BookingLog) -> Bool {
  claim result == (self == other)

  @size() == other.size() and @extends(other)
}

pub fn BookingLog.conflicts_with(self, other: BookingLog) -> Bool {
  // Two logs conflict exactly when they hold different bookings at the same position.
  claim result == any at in 0..min(@size(), other.size()) { @bookings[at] != other.bookings[at] }

  not @extends(other) and not other.extends(self)
}

// Whether both logs start with the same `size` bookings.
pub spec fn BookingLog.shares(self, other: BookingLog, size: Int) -> Bool {
  size <= min(@size(), other.size()) and every at in 0..size { @bookings[at] == other.bookings[at] }
}

// How many bookings the two logs start with before they differ, or one of them ends. It doesn't
// read the first `known`, which they have to share.
pub fn BookingLog.shared_size(self, other: BookingLog, known: Size = 0) -> Size {
  proved require @shares(other, known)
  claim known <= result and @shares(other, result) and not @shares(other, result + 1)

  // Comparing a whole stretch at once is faster than going booking by booking.
  var size = known, limit = min(@size(), other.size())
  while size < limit {
    // The answer lies between `size` and `limit`.
    invariant known <= size <= limit and @shares(other, size) and not @shares(other, limit + 1)
    decreases limit - size

    middle = (size + limit + 1) / 2
    if @bookings[size..middle] == other.bookings[size..middle] {
      size = middle
    } else {
      limit = middle - 1
    }
  }

  size
}
