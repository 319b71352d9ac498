// Decides what a good costs its shop, and when the shop raises its price.

import ./amounts { Cents, Percent, Price, TooLarge, divide_to_nearest, max_cents, to_cents, whole }
import ./calendar { Calendar }
import ./unrounded { Unrounded, max_parts }

// A part of something, from none of it to all.
pub type Share = Percent where 0 <= it <= 100

// A rise in a cost, or a fall if it's negative.
pub type Change = Percent where it >= -100

// A good on sale, with all that's needed to price it.
pub data Listing {
  shop: Text,
  reviews: Calendar,
  thin_below: Share,
  usual_sales: Price,
  opening_price: Price,
  opening_cost: Cents,
  supply_cost: Unrounded,
  price: Price,
} where opening_cost <= opening_price

// Returns what one unit costs the shop: its supplies, and a share of the week's wages and rent.
// A good that made up a tenth of the usual sales carries a tenth of those bills, rounded up.
pub fn unit_cost(
  supply_cost: Cents,
  opening_price: Price,
  bills: Cents,
  usual_sales: Price,
) -> Cents fails TooLarge {
  claim fails == (bills * opening_price > (max_cents - supply_cost) * usual_sales)
  claim if succeeds {
    0 <= (result - supply_cost) * usual_sales - bills * opening_price < usual_sales
  }

  to_cents(divide_up(i128(bills) * opening_price, usual_sales) + supply_cost)
}

pub fn Listing.cost(self, bills: Cents) -> Cents fails TooLarge {
  claim fails == (@exact_cost(bills) > max_cents)
  claim if succeeds { result == @exact_cost(bills) }
  claim if succeeds and @is_at_rest(bills) { result == @opening_cost }

  unit_cost(@supply_cost.cents(), @opening_price, bills, @usual_sales)
}

pub fn Listing.shock(edit self, change: Change) fails TooLarge {
  claim fails == (changed_by(old @supply_cost.parts, change) > max_parts)
  claim identical(self, Listing { ..old self, supply_cost: @supply_cost })
  claim if succeeds {
    @supply_cost.parts == changed_by(old @supply_cost.parts, change)
  }

  scaled = (i128(change.units) + whole) * @supply_cost.parts
  @supply_cost = Unrounded.from_parts(divide_to_nearest(scaled, whole))
}

// A margin is the part of the price that's left after the cost. It's thin once it's less than
// `thin_below` of what it was at the opening. The fractions are compared exactly, by multiplying
// out.
pub fn Listing.is_thin(self, cost: Cents) -> Bool {
  claim result == @has_thin_margin(cost, @price)

  margin = i128(@price - cost) * @opening_price
  opening_margin = i128(@opening_price - @opening_cost) * @price
  margin * whole < opening_margin * @thin_below.units
}

// Returns this week's price. On a review date, a thin margin is put back to its opening size.
pub fn Listing.reviewed_price(self, week: Int, cost: Cents) -> Price fails TooLarge {
  claim if succeeds { @is_reviewed_to(result, week, cost) }
  claim if not @reviews.includes(week) or not @has_thin_margin(cost, @price) { succeeds }
  claim if fails { cost * @opening_price > max_cents * @opening_cost }
  claim if @price == @opening_price and cost == @opening_cost { succeeds and result == @price }

  // A review never cuts a price, and never leaves a shop selling at a loss.
  claim if succeeds { result >= @price }
  claim if succeeds and @reviews.includes(week) and @opening_cost > 0 { result >= cost }

  // The same cost is never passed on twice, since a review leaves no margin thin.
  claim if succeeds and @reviews.includes(week) and @opening_cost > 0 {
    not @has_thin_margin(cost, result)
  }

  // What cost nothing at the opening always will, since shocks and contracts only multiply costs.
  if @opening_cost == 0 { return @price }
  if not @reviews.includes(week) or not @is_thin(cost) { return @price }

  // Working from the opening price keeps rounding from building up into inflation of its own.
  to_cents(divide_up(i128(cost) * @opening_price, @opening_cost))
}

// The amount after a shock, to the nearest part of a cent. A half rounds up.
pub spec fn changed_by(amount: Int, change: Change) -> Int {
  (2 * amount * (whole + change.units) + whole) / (2 * whole)
}

// Its supplies, and its share of the shop's bills rounded up to a cent.
pub spec fn Listing.exact_cost(self, bills: Int) -> Int {
  @supply_cost.cents() + (bills * @opening_price + @usual_sales - 1) / @usual_sales
}

// The margin, (price - cost) / price, is less than `thin_below` of the opening one.
pub spec fn Listing.has_thin_margin(self, cost: Int, price: Int) -> Bool {
  (price - cost) * @opening_price * whole
    < (@opening_price - @opening_cost) * price * @thin_below.units
}

// On its shop's date, a good with a thin margin gets the lowest price that restores its opening
// margin. Otherwise it keeps its price.
pub spec fn Listing.is_reviewed_to(self, price: Int, week: Int, cost: Int) -> Bool {
  opaque

  if @reviews.includes(week) and @has_thin_margin(cost, @price) and @opening_cost > 0 {
    0 <= price * @opening_cost - cost * @opening_price < @opening_cost
  } else {
    price == @price
  }
}

// Only the price may differ, and it's the one that this week's review gives.
pub spec fn Listing.is_review_of(self, before: Listing, week: Int, bills: Int) -> Bool {
  opaque

  self == Listing { ..before, price: @price }
    and before.is_reviewed_to(@price, week, before.exact_cost(bills))
}

// Only the price and the cost of supplies may differ.
pub spec fn Listing.has_terms_of(self, other: Listing) -> Bool {
  self == Listing { ..other, supply_cost: @supply_cost, price: @price }
}

// With these bills, the good has the price and the cost that it opened with.
pub spec fn Listing.is_at_rest(self, bills: Int) -> Bool {
  @price == @opening_price
    and 0
      <= (@opening_cost - @supply_cost.cents()) * @usual_sales - bills * @opening_price
      < @usual_sales
}

fn divide_up(amount: i128, divisor: Price) -> i128 {
  require amount >= 0

  claim 0 <= result * divisor - amount < divisor

  amount / divisor + if amount % divisor > 0 { 1 } else { 0 }
}
