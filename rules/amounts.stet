// The units that money and percentages are counted in.

// A trillion pesos. With this limit every amount is exact in a chart's floats, and the product of
// two amounts and a percentage fits in 128 bits.
pub const max_cents = 100_000_000_000_000

// An amount of money, in whole cents.
pub type Cents = Int where 0 <= it <= max_cents

// What one unit of a good sells for, in whole cents.
pub type Price = Int where 1 <= it <= max_cents

// A percentage with two decimal places, such as 12.50.
pub type Percent = Decimal(2)

// The number of a Percent's units in 100%.
pub const whole = 10_000

// Some amount would be over a trillion pesos, as happens in a long enough hyperinflation.
pub data TooLarge {}

pub fn to_cents(amount: i128) -> Cents fails TooLarge {
  require amount >= 0

  claim if amount <= max_cents { succeeds and result == amount } else { fails }

  if amount > max_cents { fail TooLarge {} }
  Int(amount)
}

// Divides to the nearest whole number, and rounds a half up.
pub fn divide_to_nearest(amount: i128, divisor: i128) -> i128 {
  require amount >= 0 and divisor >= 1

  claim result >= 0
  claim -divisor < 2 * (result * divisor - amount) <= divisor

  left_over = amount % divisor
  amount / divisor + if left_over >= divisor - left_over { 1 } else { 0 }
}

expect divide_to_nearest(14, 10) == 1
expect divide_to_nearest(15, 10) == 2
expect to_cents(max_cents) == max_cents
expect to_cents(max_cents + 1) fails TooLarge {}
