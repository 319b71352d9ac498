// Amounts that shocks and raises compound on. If each began from the last whole cent, small ones
// would be lost, and those that round up could feed an inflation of their own.

import ./amounts { Cents, TooLarge, max_cents }

// An index level has this many units in 100%, so whole cents times a level come out exactly.
pub const parts_per_cent = 10_000

// The most that still rounds to a trillion pesos.
pub const max_parts = max_cents * parts_per_cent + parts_per_cent / 2 - 1

pub type Parts = Int where 0 <= it <= max_parts

// A total of unrounded amounts. It can pass `max_parts` while the total of their cents is within
// the limit, since each may have been rounded down, but never by as much as half of it.
pub type TotalParts = Int where 0 <= it <= 2 * max_parts

pub data Unrounded { parts: Parts }

pub fn Unrounded.new(amount: Cents) -> Unrounded {
  claim result.parts == amount * parts_per_cent

  Unrounded { parts: amount * parts_per_cent }
}

pub fn Unrounded.from_parts(parts: i128) -> Unrounded fails TooLarge {
  require parts >= 0

  claim if parts <= max_parts { succeeds and result.parts == parts } else { fails }

  if parts > max_parts { fail TooLarge {} }
  Unrounded { parts: Int(parts) }
}

// Returns the nearest whole cent, and rounds a half up.
pub fn Unrounded.cents(self) -> Cents {
  claim -parts_per_cent < 2 * (result * parts_per_cent - @parts) <= parts_per_cent

  (@parts + parts_per_cent / 2) / parts_per_cent
}

expect Unrounded.from_parts(14_999).cents() == 1
expect Unrounded.from_parts(15_000).cents() == 2
expect Unrounded.from_parts(max_parts).cents() == max_cents
expect Unrounded.from_parts(max_parts + 1) fails TooLarge {}
