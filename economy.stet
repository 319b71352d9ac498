// Steps a toy economy whose wages, rents and shop prices reset on different calendars.

import ./household { Finances, live_week }
import ./market { Market, Shock, UnknownGood }
import ./rules/amounts { Cents, TooLarge, to_cents }
import ./rules/contracts { InForce, due_from, weekly_bills }
import ./rules/parties { Party, Totals }
import ./rules/payments { Bill, Payment, settle }
import ./rules/price_index { Figure, PriceIndex, opening_level }
import ./scenario { BadScenario, Household, Scenario }
import ./week { ContractWeek, GoodWeek, HouseholdWeek, Week }

// A running economy. To compare two futures, make one for each.
pub type Economy {
  households: List<Household>,
  market: Market,
  index: PriceIndex,
  contracts: List<InForce>,
  // What's still owed on each contract.
  arrears: List<Cents>,
  savings: Totals,
}
  claim @arrears.size == @contracts.size

// Why a week was refused.
pub type BadWeek =
  // A shock named a good that no shop sells.
  | unknown_good(Text)
  // Some amount would be over a trillion pesos, as happens in a long enough hyperinflation.
  | too_large

BadWeek is Shown {
  fn text(self) -> Text {
    match self {
      :unknown_good(good) => "a shock names {good}, which no shop sells"
      :too_large => "an amount would be over a trillion pesos"
    }
  }
}

// Opens an economy at week 0, with the index at 100. The margins that the shops have then are the
// ones that they'll defend.
export fn Economy.new(scenario: Scenario) -> Economy fails BadScenario {
  claim if succeeds { result.is_at_rest() }

  scenario.check()
  open(scenario) catch TooLarge(_) { fail BadScenario.too_large }
}

fn open(scenario: Scenario) -> Economy fails BadScenario | TooLarge {
  contracts = scenario.contracts.map(terms => InForce.new(terms))
  market = Market.open(scenario.shops, weekly_bills(contracts))

  // A basket that costs too much to count is refused now, and not in every week.
  _ = market.level(scenario.households)

  var savings = Totals.new()
  for household in scenario.households {
    savings.add(:household(household.name), household.savings)
  }

  Economy {
    households: scenario.households,
    market,
    index: PriceIndex.new(scenario.index),
    arrears: List.filled(contracts.size, 0),
    contracts,
    savings,
  }
}

// Runs the next week. The shocks land, shops reprice, the index is published, contracts are
// adjusted and paid, and then households shop. A week that's refused changes nothing.
export fn Economy.step(edit self, shocks: [Shock]) -> Week fails BadWeek {
  claim if fails { identical(self, old self) }
  claim if succeeds { @publishes_on_schedule(old self, result) }
  claim if succeeds { @adjusts_on_schedule(old self, result) }
  claim if succeeds { @market.reprices_on_schedule(old @market, result.number) }
  claim if succeeds {
    every good in result.goods { @market.goods.get(good.name)?.price == good.price }
  }

  // With no shock, prices stay where they are, however many weeks go by.
  claim if succeeds and (old self).is_at_rest() and shocks.is_empty() { @is_at_rest() }

  @run_week(shocks) catch problem {
    match problem {
      UnknownGood(unknown) => fail BadWeek.unknown_good(unknown.good)
      TooLarge(_) => fail BadWeek.too_large
    }
  }
}

fn Economy.run_week(edit self, shocks: [Shock]) -> Week fails UnknownGood | TooLarge {
  number = @index.this_week()

  var market = copy @market
  for shock in shocks { market.shock(shock) }
  market.review(number, weekly_bills(@contracts))

  actual_level = market.level(@households)
  published = @index.latest_figure(actual_level)
  contracts = @contracts.map(contract => contract.adjusted(number, published))
  bills = weekly_bills(contracts)
  goods = goods_this_week(market, bills)

  settlement = settle(bills_due(contracts, @arrears), @savings)
  var households = List<HouseholdWeek>(), savings = Totals.new()
  for household in @households {
    party: Party = :household(household.name)
    finances = Finances {
      savings: @savings.of(party),
      income: settlement.received.of(party),
      bills: bills.of(party),
      bills_paid: settlement.paid.of(party),
      debt: settlement.unpaid.of(party),
    }

    lived = live_week(household.name, finances, market.priced(household.shopping_list))
    savings.add(party, lived.savings)
    households.push(lived)
  }

  // Nothing can fail from here on, so a week takes effect either in full or not at all.
  @market = market
  @index.end_week(actual_level)
  @contracts = contracts
  @arrears = settlement.payments.map(payment => payment.unpaid)
  @savings = savings
  Week {
    number,
    published,
    actual_level,
    goods,
    contracts: contracts_this_week(@contracts, settlement.payments),
    households,
  }
}

fn bills_due(contracts: [InForce], arrears: [Cents]) -> List<Bill> fails TooLarge {
  require arrears.size == contracts.size

  var bills = List<Bill>()
  for at, contract in contracts {
    due = to_cents(contract.amount + arrears[at])
    bills.push(Bill { payer: contract.terms.payer, payee: contract.terms.payee, due })
  }

  bills
}

fn goods_this_week(market: Market, bills: Totals) -> List<GoodWeek> fails TooLarge {
  var goods = List<GoodWeek>()
  for name, listing in market.goods {
    goods.push(GoodWeek {
      name,
      price: listing.price,
      cost: listing.cost(bills.of(:shop(listing.shop))),
    })
  }

  goods
}

fn contracts_this_week(contracts: [InForce], payments: [Payment]) -> List<ContractWeek> {
  require payments.size == contracts.size

  List.filled_by(contracts.size, at => ContractWeek {
    name: contracts[at].terms.name,
    amount: contracts[at].amount,
    paid: payments[at].paid,
    unpaid: payments[at].unpaid,
  })
}

// The week's figure is a level that was really recorded, in a survey whose delay has passed.
spec fn Economy.publishes_on_schedule(self, before: Economy, week: Week) -> Bool {
  Figure { measured_week, level } = week.published
  week.number == before.index.history().size
    and @index.history() == before.index.history() + [week.actual_level]
    and @index.schedule == before.index.schedule
    and @index.schedule.has_published(measured_week, week.number)
    and @index.history().get(measured_week) == level
}

// A contract changes only on one of its dates, and then by its share of the published inflation.
spec fn Economy.adjusts_on_schedule(self, before: Economy, week: Week) -> Bool {
  @contracts.size == before.contracts.size
    and week.contracts.size == @contracts.size
    and every at, contract in @contracts {
      week.contracts[at].amount == contract.amount
        and before.contracts[at].becomes(contract, week.number, week.published)
    }
}

// Every price, cost and index figure is what it was at the opening.
spec fn Economy.is_at_rest(self) -> Bool {
  @index.history().all(level => level == opening_level)
    and @contracts.all(
      contract => contract.level == opening_level and contract.amount == contract.terms.amount
    )
    and every _, listing in @market.goods {
      listing.is_at_rest(due_from(:shop(listing.shop), @contracts))
    }
}
