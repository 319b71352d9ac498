// Decides what a good costs its shop, and when the shop raises its price.
//
// Prices are set from a *scaled* cost, which isn't an amount of money. It's a unit's cost in parts
// of a cent, times the shop's usual sales, so that its share of the bills needs no rounding.

import ./amounts { Cents, Percent, Price, TooLarge, divide_to_nearest, max_cents, to_cents, whole }
import ./calendar { Calendar }
import ./unrounded { TotalParts, Unrounded, max_parts, parts_per_cent }

// A part of something, from none of it to all.
pub type Share = Percent where 0 <= it <= 100

// A rise in a cost, or a fall if it's negative.
pub type Change = Percent where it >= -100

// A good on sale, with all that's needed to price it.
pub data Listing {
  shop: Text,
  reviews: Calendar,
  thin_below: Share,
  usual_sales: Price,
  opening_price: Price,
  opening_supplies: Cents,
  // The weekly amounts that the whole shop paid at the opening.
  opening_bills: Cents,
  supply_cost: Unrounded,
  price: Price,
} where i128(opening_bills) * opening_price <= i128(opening_price - opening_supplies) * usual_sales

// Returns what one unit costs the shop: its supplies, and a share of the week's wages and rent.
// A good that made up a tenth of the usual sales carries a tenth of those bills, rounded up.
pub fn unit_cost(
  supply_cost: Cents,
  opening_price: Price,
  bill_cents: Cents,
  usual_sales: Price,
) -> Cents fails TooLarge {
  claim fails == (bill_cents * opening_price > (max_cents - supply_cost) * usual_sales)
  claim if succeeds {
    0 <= (result - supply_cost) * usual_sales - bill_cents * opening_price < usual_sales
  }

  to_cents(divide_up(i128(bill_cents) * opening_price, usual_sales) + supply_cost)
}

// Returns the cost that a week reports. Prices are set from the scaled one.
pub fn Listing.reported_cost(self, bill_cents: Cents) -> Cents fails TooLarge {
  claim fails == (@rounded_cost(bill_cents) > max_cents)
  claim if succeeds { result == @rounded_cost(bill_cents) }
  claim if @is_at_rest(bill_cents * parts_per_cent) { succeeds }

  unit_cost(@supply_cost.cents(), @opening_price, bill_cents, @usual_sales)
}

pub fn Listing.shock(edit self, change: Change) fails TooLarge {
  claim fails == (changed_by(old @supply_cost.parts, change) > max_parts)
  claim identical(self, Listing { ..old self, supply_cost: @supply_cost })
  claim if succeeds {
    @supply_cost.parts == changed_by(old @supply_cost.parts, change)
  }

  scaled = (i128(change.units) + whole) * @supply_cost.parts
  @supply_cost = Unrounded.from_parts(divide_to_nearest(scaled, whole))
}

// Returns this week's price. On a review date, a thin margin is put back to its opening size.
pub fn Listing.reviewed_price(self, week: Int, bill_parts: TotalParts) -> Price fails TooLarge {
  claim if succeeds { @is_reviewed_to(result, week, bill_parts) }
  claim if not @reviews.includes(week) or not @needs_raise(bill_parts, @price) {
    succeeds and result == @price
  }

  claim if fails {
    @scaled_cost(bill_parts) * @opening_price > max_cents * @scaled_opening_cost()
  }

  claim if @is_at_rest(bill_parts) { succeeds and result == @price }

  // A review never cuts a price, and never leaves a shop losing a whole cent on a unit.
  claim if succeeds { result >= @price }
  claim if succeeds and @reviews.includes(week) and @scaled_opening_cost() > 0 {
    (result + 1) * @usual_sales * parts_per_cent > @scaled_cost(bill_parts)
  }

  // A shop that pays no contracts raises a price in step with its supplies, to the next cent.
  claim if succeeds and result != @price and bill_parts == 0 and @opening_bills == 0 {
    @is_behind_supplies(result - 1) and not @is_behind_supplies(result)
  }

  // The same cost is never passed on twice.
  claim if succeeds and @reviews.includes(week) and @scaled_opening_cost() > 0 {
    not @needs_raise(bill_parts, result)
  }

  // What cost nothing at the opening always will, since shocks and contracts only multiply costs.
  if @opening_supplies == 0 and @opening_bills == 0 { return @price }
  if not @reviews.includes(week) or not @is_thin(bill_parts) { return @price }
  price = @restored_price(bill_parts)
  proof restoring_is_enough(self, bill_parts, price)
  price
}

// Returns a unit's scaled cost now and at the opening.
fn Listing.scaled_costs(self, bill_parts: TotalParts) -> (i128, i128) {
  claim result.0 == @scaled_cost(bill_parts) and result.1 == @scaled_opening_cost()

  now = i128(@supply_cost.parts) * @usual_sales + i128(bill_parts) * @opening_price
  opening = i128(@opening_supplies) * @usual_sales + i128(@opening_bills) * @opening_price
  (now, opening * parts_per_cent)
}

// A margin is the part of the price that's left after the cost. It's thin once it's less than
// `thin_below` of what it was at the opening.
fn Listing.is_thin(self, bill_parts: TotalParts) -> Bool {
  proved require @scaled_opening_cost() > 0

  claim result == @has_thin_margin(bill_parts, @price)

  (scaled_now, scaled_opening) = @scaled_costs(bill_parts)

  // This is the highest scaled cost that the opening price could bear, times `whole`. Any other
  // price bears one in proportion.
  scaled_price = i128(@opening_price) * @usual_sales * parts_per_cent
  bearable = scaled_price * whole - (scaled_price - scaled_opening) * @thin_below.units
  prove bearable >= scaled_opening * whole
  prove @has_thin_margin(bill_parts, @price)
    == (@price * bearable < scaled_now * whole * @opening_price)
  lowest_price = (scaled_now * whole).mul_div(@opening_price, bearable, :ceiling)
  prove if lowest_price is some(lowest) {
    (lowest - 1) * bearable < scaled_now * whole * @opening_price <= lowest * bearable
  }

  if lowest_price is some(lowest) { @price < lowest } else { true }
}

// Returns the opening price, raised in step with the cost. It's rounded up only while it's behind
// its supplies. Past that, the extra cent would come back in wages and be passed on again, as an
// inflation with no cause. Always rounding down would stop an echo short of its shock.
fn Listing.restored_price(self, bill_parts: TotalParts) -> Price fails TooLarge {
  proved require @scaled_opening_cost() > 0 and @scaled_excess(bill_parts, @price) < 0

  claim if succeeds {
    @is_restored_by(bill_parts, result)
  } else {
    @scaled_excess(bill_parts, max_cents) < 0
      and (@scaled_excess(bill_parts, @price + 1) <= 0 or @is_behind_supplies(@price))
  }

  (scaled_now, scaled_opening) = @scaled_costs(bill_parts)
  down = scaled_now.mul_div(@opening_price, scaled_opening, :floor) else fail TooLarge {}
  prove down >= @price
  prove @scaled_excess(bill_parts, down) <= 0

  if not @lags_supplies(to_cents(down)) { return Int(down) }
  up = scaled_now.mul_div(@opening_price, scaled_opening, :ceiling) else fail TooLarge {}
  to_cents(up)
}

fn Listing.lags_supplies(self, price: Cents) -> Bool {
  claim result == @is_behind_supplies(price)

  i128(price) * @opening_supplies * parts_per_cent < i128(@opening_price) * @supply_cost.parts
}

// The parts of a cent that a shock leaves, to the nearest. A half rounds up.
pub spec fn changed_by(parts: Int, change: Change) -> Int {
  (2 * parts * (whole + change.units) + whole) / (2 * whole)
}

// A unit's cost in cents: its supplies to the nearest, and its share of the bills rounded up.
pub spec fn Listing.rounded_cost(self, bill_cents: Int) -> Int {
  @supply_cost.cents() + (bill_cents * @opening_price + @usual_sales - 1) / @usual_sales
}

// A unit's cost with nothing rounded, in parts of a cent and times `usual_sales`.
pub spec fn Listing.scaled_cost(self, bill_parts: Int) -> Int {
  @supply_cost.parts * @usual_sales + bill_parts * @opening_price
}

pub spec fn Listing.scaled_opening_cost(self) -> Int {
  claim 0 <= result <= @opening_price * @usual_sales * parts_per_cent
  claim (result == 0) == (@opening_supplies == 0 and @opening_bills == 0)

  (@opening_supplies * @usual_sales + @opening_bills * @opening_price) * parts_per_cent
}

// The margin, (price - cost) / price, is less than `thin_below` of the opening one.
pub spec fn Listing.has_thin_margin(self, bill_parts: Int, price: Int) -> Bool {
  opaque

  claim if result and price >= 0 { @scaled_excess(bill_parts, price) < 0 }

  scale = @usual_sales * parts_per_cent
  (price * scale - @scaled_cost(bill_parts)) * @opening_price * whole
    < (@opening_price * scale - @scaled_opening_cost()) * price * @thin_below.units
}

// The price has risen by a smaller percentage than the supplies have.
pub spec fn Listing.is_behind_supplies(self, price: Int) -> Bool {
  price * @opening_supplies * parts_per_cent < @opening_price * @supply_cost.parts
}

// How many cents the price is above the one that would give the opening margin, times the scaled
// opening cost.
pub spec fn Listing.scaled_excess(self, bill_parts: Int, price: Int) -> Int {
  price * @scaled_opening_cost() - @scaled_cost(bill_parts) * @opening_price
}

// The margin is thin, and that isn't just from rounding down.
pub spec fn Listing.needs_raise(self, bill_parts: Int, price: Int) -> Bool {
  @has_thin_margin(bill_parts, price)
    and (@scaled_excess(bill_parts, price + 1) <= 0 or @is_behind_supplies(price))
}

// The price is within a cent of restoring the opening margin. It's rounded up if the cent below is
// behind the supplies, and otherwise down.
pub spec fn Listing.is_restored_by(self, bill_parts: Int, price: Int) -> Bool {
  excess = @scaled_excess(bill_parts, price)
  -@scaled_opening_cost() < excess < @scaled_opening_cost()
    and (excess <= 0 or @is_behind_supplies(price - 1))
    and (excess >= 0 or not @is_behind_supplies(price))
}

// On its shop's date, a good with a thin margin has it restored. Otherwise it keeps its price.
pub spec fn Listing.is_reviewed_to(self, price: Int, week: Int, bill_parts: Int) -> Bool {
  opaque

  if @reviews.includes(week)
      and @has_thin_margin(bill_parts, @price)
      and @scaled_opening_cost() > 0 {
    @is_restored_by(bill_parts, price)
  } else {
    price == @price
  }
}

// Only the price may differ, and it's the one that this week's review gives.
pub spec fn Listing.is_review_of(self, before: Listing, week: Int, bill_parts: Int) -> Bool {
  opaque

  self == Listing { ..before, price: @price } and before.is_reviewed_to(@price, week, bill_parts)
}

// Only the price and the cost of supplies may differ.
pub spec fn Listing.has_terms_of(self, other: Listing) -> Bool {
  self == Listing { ..other, supply_cost: @supply_cost, price: @price }
}

// With these bills, the good has the price and the cost that it opened with.
pub spec fn Listing.is_at_rest(self, bill_parts: Int) -> Bool {
  @price == @opening_price
    and @supply_cost.parts == @opening_supplies * parts_per_cent
    and bill_parts == @opening_bills * parts_per_cent
}

// The price is at most this percentage of the opening one.
pub spec fn Listing.is_priced_under(self, ceiling: Percent) -> Bool {
  @price * whole <= @opening_price * ceiling.units
}

// The opening price, raised in step with the supplies and then by a cent, is under the ceiling too.
pub spec fn Listing.has_supplies_a_cent_under(self, ceiling: Percent) -> Bool {
  (@opening_price * @supply_cost.parts + @opening_supplies * parts_per_cent) * whole
    <= @opening_price * @opening_supplies * parts_per_cent * ceiling.units
}

pub proof fn opening_margin_isnt_thin(listing: Listing, bill_parts: Int) {
  claim if listing.is_at_rest(bill_parts) {
    listing.scaled_excess(bill_parts, listing.price) == 0
      and not listing.has_thin_margin(bill_parts, listing.price)
  }
}

pub proof fn restoring_is_enough(listing: Listing, bill_parts: Int, price: Int) {
  require listing.has_thin_margin(bill_parts, listing.price)
    and listing.is_restored_by(bill_parts, price)

  claim price >= listing.price and not listing.needs_raise(bill_parts, price)
  claim price == listing.price or listing.needs_raise(bill_parts, listing.price)
  claim bill_parts < 0
    or (price + 1) * listing.usual_sales * parts_per_cent > listing.scaled_cost(bill_parts)

  claim if bill_parts == 0 and listing.opening_bills == 0 {
    listing.is_behind_supplies(price - 1) and not listing.is_behind_supplies(price)
  }
}

// A review gives a good that needs a raise all that it needs, and leaves any other alone.
pub proof fn reviews_raise_as_needed(listing: Listing, price: Price, week: Int, bill_parts: Int) {
  require listing.is_reviewed_to(price, week, bill_parts)

  spec after = Listing { ..listing, price }

  claim price == listing.price or listing.needs_raise(bill_parts, listing.price)
  claim if listing.reviews.includes(week)
      and (listing.scaled_opening_cost() > 0 or listing.scaled_cost(bill_parts) == 0) {
    not after.needs_raise(bill_parts, price)
  }

  // This is the only case in which a review changes the price.
  if listing.reviews.includes(week)
      and listing.has_thin_margin(bill_parts, listing.price)
      and listing.scaled_opening_cost() > 0 {
    restoring_is_enough(listing, bill_parts, price)
  }
}

pub proof fn cheaper_supplies_need_no_raise(before: Listing, after: Listing, bill_parts: Int) {
  require after == Listing { ..before, supply_cost: after.supply_cost }
  require after.supply_cost.parts <= before.supply_cost.parts

  claim if after.needs_raise(bill_parts, after.price) {
    before.needs_raise(bill_parts, before.price)
  }

  prove after.scaled_cost(bill_parts) <= before.scaled_cost(bill_parts)
  prove after.scaled_opening_cost() == before.scaled_opening_cost()
  prove if after.has_thin_margin(bill_parts, after.price) {
    before.has_thin_margin(bill_parts, before.price)
  }
}

fn divide_up(amount: i128, divisor: Price) -> i128 {
  require amount >= 0

  claim 0 <= result * divisor - amount < divisor

  amount / divisor + if amount % divisor > 0 { 1 } else { 0 }
}
