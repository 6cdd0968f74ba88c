// The hours that a plan gives one computer.

// A stretch of time in ticks, with both ends included. If it has a period, it comes again that many
// ticks later, and so on for ever.
pub data Span { from: Size, to: Size?, period: Size? }
