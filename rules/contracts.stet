// Wages, rents and other regular payments that are tied to past inflation.

import ./amounts { Cents, Percent, TooLarge, divide_to_nearest, max_cents, whole }
import ./calendar { Calendar }
import ./parties { Party, Totals }
import ./price_index { Figure, Level, opening_level }
import ./unrounded { TotalParts, Unrounded, max_parts, parts_per_cent }

// How much of inflation a contract makes up for. 100 is all of it, and 0 is a fixed amount. The
// upper limit keeps the arithmetic within 128 bits.
pub type Indexation = Percent where 0 <= it <= 10_000

// How far prices have to rise before a contract is raised. 0 is no clause.
pub type Trigger = Percent where 0 <= it <= 10_000

// A weekly amount after a raise that hasn't been made yet. The highest figure and indexation can't
// take one past this.
pub type PlannedCents = i128 where 0 <= it <= 1 << 100

// A wage, a rent, a pension or any other amount that builds up every week.
pub data Contract {
  // It only labels the contract in reports and refusals, so it needn't be unique.
  name: Text,
  payer: Party,
  payee: Party,
  // The weekly amount at the opening, in cents. It's weekly whatever the paydays are.
  amount: Cents,
  // The weeks in which all that has built up falls due. `every_weeks` can be at most 52, and
  // `first_week` at most `every_weeks`. The first payday is a full one, however soon it comes.
  paydays: Calendar,
  // The only weeks in which the amount can change.
  adjustments: Calendar,
  // The percentage of published inflation that each raise makes up for. After inflation of 20%, an
  // indexation of 100 gives a raise of 20%, 50 gives 10%, and 0 leaves the amount fixed.
  indexation: Indexation,
  // An adjustment is skipped unless the published index has risen by at least this percentage since
  // the last raise. The next raise takes in the whole rise. 0 is no clause.
  trigger: Trigger,
}

pub const max_weeks_between_paydays = 52

pub fn Contract.has_valid_paydays(self) -> Bool {
  claim result == (@paydays.first_week <= @paydays.every_weeks <= 52)

  @paydays.first_week <= @paydays.every_weeks <= max_weeks_between_paydays
}

// A contract as it stands now.
pub type InForce {
  pub readonly terms: Contract,
  pub readonly unrounded: Unrounded,
  // The highest level of the index that the amount has been adjusted for.
  pub readonly level: Level,
} where level >= opening_level
  claim @terms.has_valid_paydays()
  claim @unrounded.parts >= @terms.amount * parts_per_cent
  claim if @terms.indexation == 100 { @unrounded.parts == @terms.amount * @level.units }
  claim if @terms.indexation <= 100 { @unrounded.parts <= @terms.amount * @level.units }
  // What shows as nothing really is nothing, so no raise can bring it up to a cent.
  claim @unrounded.parts == 0 or @unrounded.parts >= parts_per_cent

pub fn InForce.new(take terms: Contract) -> InForce {
  proved require terms.has_valid_paydays()

  InForce { unrounded: Unrounded.new(terms.amount), terms, level: opening_level }
}

// Returns what builds up each week.
pub fn InForce.amount(self) -> Cents {
  // However many raises it took, full indexation is within half a cent of following the index.
  claim if @terms.indexation == 100 {
    -whole < 2 * (result * whole - @terms.amount * @level.units) <= whole
  }

  @unrounded.cents()
}

// Returns the contract as it stands in `week`, given the newest published figure.
pub fn InForce.adjusted(self, week: Int, figure: Figure) -> InForce fails TooLarge {
  claim if succeeds { @becomes(result, week, figure) }
  claim if not @terms.adjustments.includes(week) or not @has_reached_trigger(figure.level) {
    succeeds
  }

  claim if fails { @raised_for(figure.level) > max_parts }

  // Nobody's wage is ever cut.
  claim if succeeds { result.amount() >= @amount() }

  // Nobody pays a raise for less than the agreed rise in prices.
  claim if succeeds and result.amount() != @amount() {
    (figure.level.units - @level.units) * whole / @level.units >= @terms.trigger.units
  }

  // On its dates, a contract either catches up with the figure or is less than its trigger behind.
  claim if succeeds and @terms.adjustments.includes(week) and figure.level > result.level {
    (figure.level.units - result.level.units) * whole / result.level.units < @terms.trigger.units
  }

  // With no clause, any rise at all is passed on.
  claim if succeeds and @terms.trigger == 0 and @terms.adjustments.includes(week) {
    result.level == max(figure.level, @level)
  }

  if not @terms.adjustments.includes(week) or not @is_triggered_by(figure.level) { return self }

  unrounded = Unrounded.from_parts(@raised_parts(figure.level))
  InForce { terms: @terms, unrounded, level: figure.level }
}

pub fn adjusted_contracts(contracts: [InForce], week: Int, figure: Figure) -> List<InForce>
    fails TooLarge {
  claim if succeeds {
    result.size == contracts.size
      and every at, contract in contracts { contract.becomes(result[at], week, figure) }
  }

  // An index that's still at 100 gives no contract a raise.
  claim if figure.level == opening_level { succeeds and result == contracts }

  contracts.map(contract => contract.adjusted(week, figure))
}

// Returns the weekly amount that its next adjustment would give, if this were still the newest
// figure. That's only a plan, so it may pass the limit.
pub fn InForce.next_amount(self, figure: Figure) -> PlannedCents {
  claim result
    == if @has_reached_trigger(figure.level) {
      nearest(@raised_for(figure.level), parts_per_cent)
    } else {
      @amount()
    }

  if not @is_triggered_by(figure.level) { return @amount() }
  divide_to_nearest(@raised_parts(figure.level), parts_per_cent)
}

fn InForce.raised_parts(self, level: Level) -> i128 {
  require level >= @level

  claim result == @raised_for(level)
  claim if @terms.indexation <= 100 { result <= @terms.amount * level.units }

  // It takes two steps to stay within 128 bits.
  rise = i128(level.units - @level.units)
  full_raise = divide_to_nearest(rise * @unrounded.parts, @level.units)
  prove if @terms.indexation <= 100 {
    rise * @unrounded.parts <= rise * @terms.amount * @level.units
  }

  raise = divide_to_nearest(full_raise * @terms.indexation.units, whole)
  raise + @unrounded.parts
}

fn InForce.is_triggered_by(self, level: Level) -> Bool {
  rise = i128(level.units - @level.units)
  rise > 0 and rise * whole >= i128(@terms.trigger.units) * @level.units
}

// The contract is raised if this is one of its dates and the figure has reached its trigger.
// Otherwise it's left alone, and still measures from the last figure that it used.
pub spec fn InForce.becomes(self, next: InForce, week: Int, figure: Figure) -> Bool {
  if @terms.adjustments.includes(week) and @has_reached_trigger(figure.level) {
    next.terms == @terms
      and next.level == figure.level
      and next.unrounded.parts == @raised_for(figure.level)
  } else {
    next == self
  }
}

// The level is higher than the last that the contract used, and is at least 100% of that plus the
// trigger.
pub spec fn InForce.has_reached_trigger(self, level: Level) -> Bool {
  level > @level and level.units * whole >= @level.units * (whole + @terms.trigger.units)
}

// The weekly amount in parts of a cent, raised by its share of inflation since its last figure.
spec fn InForce.raised_for(self, level: Level) -> Int {
  full_raise = nearest(@unrounded.parts * (level.units - @level.units), @level.units)
  @unrounded.parts + nearest(full_raise * @terms.indexation.units, whole)
}

spec fn nearest(amount: Int, divisor: Int) -> Int {
  require divisor >= 1

  (2 * amount + divisor) / (2 * divisor)
}

// Returns each party's bills in cents. Its bills are the weekly amounts that it pays, whether or
// not they're due this week.
pub fn weekly_bills(contracts: [InForce]) -> Totals fails TooLarge {
  claim if fails {
    contracts.any(contract => bills_in_cents(contract.terms.payer, contracts) > max_cents)
  }

  claim if succeeds {
    every party: Party { result.of(party) == bills_in_cents(party, contracts) }
  }

  var bill_cents = Totals.new()
  for contract in contracts { bill_cents.add(contract.terms.payer, contract.amount()) }
  bill_cents
}

pub spec fn bills_in_cents(party: Party, contracts: [InForce]) -> Int {
  contracts.sum(contract => if contract.terms.payer == party { contract.amount() } else { 0 })
}

// Each shop's bills in parts of a cent, with none of them rounded. Its prices are set from these.
pub type ShopBillParts { totals: Map<Text, TotalParts> }

pub fn ShopBillParts.new(contracts: [InForce]) -> ShopBillParts fails TooLarge {
  claim if fails { contracts.sum(contract => contract.amount()) > max_cents }
  claim if succeeds {
    every shop: Text { result.of(shop) == bills_in_parts(shop, contracts) }
  }

  var totals = Map<Text, TotalParts>()
  for at, contract in contracts {
    invariant every shop: Text {
      (totals.get(shop) else 0) <= 2 * parts_per_cent * contracts[..at].sum(done => done.amount())
    }

    prove contract.unrounded.parts <= 2 * parts_per_cent * contract.amount()
    :shop(name) = contract.terms.payer else continue
    total = (totals.get(name) else 0) + contract.unrounded.parts
    totals[name] = TotalParts.of(total) else fail TooLarge {}
  }

  ShopBillParts { totals }
}

pub fn ShopBillParts.of(self, shop: Str) -> TotalParts { @totals.get(shop) else 0 }

pub spec fn bills_in_parts(shop: Str, contracts: [InForce]) -> Int {
  contracts.sum(contract => if contract.terms.payer == :shop(shop) {
    contract.unrounded.parts
  } else {
    0
  })
}

pub spec fn opening_bills_in_cents(shop: Str, contracts: [InForce]) -> Int {
  contracts.sum(contract => if contract.terms.payer == :shop(shop) {
    contract.terms.amount
  } else {
    0
  })
}

// Every weekly amount is exactly what it was at the opening.
pub spec fn are_unraised(contracts: [InForce]) -> Bool {
  contracts.all(contract => contract.unrounded.parts == contract.terms.amount * parts_per_cent)
}

// Until a contract is raised, it has no fraction of a cent to round.
pub proof fn unraised_bills_are_whole(contracts: [InForce]) {
  claim if are_unraised(contracts) {
    every shop: Text {
      bills_in_parts(shop, contracts) == bills_in_cents(:shop(shop), contracts) * parts_per_cent
    }
  }
}
