// Steps a toy economy whose wages, rents and shop prices reset on different calendars.

// A panic would cost the caller its economy, so every index and sum has to be proved safe.
must only panic explicitly

part proofs/at_rest, proofs/echo, proofs/free_goods, proofs/paydays, proofs/settled

import ./household { has_power_of_its_income, keeps_back_its_debts, shops_by_priority }
import ./ledger { Ledger, charges_current_prices, reports_every_contract, reports_every_list }
import ./market { Market, Shock, UnknownGood, raises_no_cost }
import ./rules/amounts { TooLarge, max_cents, whole }
import ./rules/contracts {
  InForce, adjusted_contracts, are_unraised, bills_in_cents, bills_in_parts, opening_bills_in_cents,
  unraised_bills_are_whole, weekly_bills,
}
import ./rules/parties { Party, Totals }
import ./rules/price_index { Figure, Level, PriceIndex, opening_level }
import ./rules/pricing {
  Change, Listing, cheaper_supplies_need_no_raise, opening_margin_isnt_thin,
  reviews_raise_as_needed,
}
import ./rules/unrounded { parts_per_cent }
import ./scenario {
  BadScenario, Household, Need, Scenario, goods_sold_by, has_distinct_names, has_no_repeats,
}
import ./week { GoodWeek, Week }

// A running economy. To compare two futures, make one for each.
pub type Economy {
  households: List<Household>,
  market: Market,
  index: PriceIndex,
  contracts: List<InForce>,
  ledger: Ledger,
}
  claim @ledger.accounts.size == @contracts.size
  claim @ledger.is_ready_for(@index.this_week(), @contracts)
  claim has_distinct_names(@households)
  claim not @households.is_empty() and @market.stocks(@households)
  claim @market.is_at_level(@index.current_level(), @households)
  claim @market.keeps_free_goods_free(@contracts)

// Why a week was refused.
pub type BadWeek =
  // A shock named a good that no shop sells.
  | unknown_good(Text)
  // Some amount would be over a trillion pesos, as happens in a long enough hyperinflation.
  | too_large

BadWeek is Shown {
  fn text(self) -> Text {
    match self {
      :unknown_good(good) => "a shock names {good}, which no shop sells"
      :too_large => "an amount would be over a trillion pesos"
    }
  }
}

// Opens an economy at week 0, with the index at 100. The margins that the shops have then are the
// ones that they'll defend.
export fn Economy.new(scenario: Scenario) -> Economy fails BadScenario {
  claim never panics
  claim if succeeds { result.opens_as(scenario) and result.is_at_rest() }
  claim if succeeds { result.has_settled() }
  claim if fails BadScenario(problem) { scenario.has_problem(problem) }
  claim if scenario.fits_together() {
    succeeds or fails :priced_below_cost(_, _) or fails :too_large
  } else {
    fails
  }

  scenario.check()
  open(scenario) catch TooLarge(_) { fail BadScenario.too_large }
}

fn open(scenario: Scenario) -> Economy fails BadScenario | TooLarge {
  proved require scenario.fits_together()

  claim if succeeds {
    result.opens_as(scenario) and result.is_at_rest() and result.has_settled()
  }

  claim succeeds or fails BadScenario.priced_below_cost(_, _) or fails TooLarge(_)
  claim if fails BadScenario(problem) { scenario.has_problem(problem) }

  contracts = scenario.contracts.map(terms => InForce.new(terms))
  prove every party: Party {
    bills_in_cents(party, contracts) == scenario.bills_in_cents(party)
  }

  market = Market.open(scenario.shops, contracts)
  prove every _, listing in market.goods {
    not listing.needs_raise(bills_in_parts(listing.shop, contracts), listing.price)
  } by {
    opening_margin_isnt_thin(listing, bills_in_parts(listing.shop, contracts))
  }

  // A basket that costs too much to count is refused now, and not in every week.
  _ = market.level(scenario.households)

  Economy {
    households: scenario.households,
    market,
    index: PriceIndex.new(scenario.index),
    ledger: Ledger.open(scenario.households, scenario.contracts),
    contracts,
  }
}

// Runs the next week. The shocks land, shops reprice, the index is published, contracts are
// adjusted and paid, and then households shop. A week that's refused changes nothing.
export fn Economy.step(edit self, shocks: [Shock]) -> Week fails BadWeek {
  claim never panics
  claim if fails { identical(self, old self) }
  claim if fails :unknown_good(good) { shocks.any(shock => @market.lacks(good, shock)) }
  claim if succeeds { shocks.all(shock => @market.can_take(shock)) }
  claim if succeeds { @sets_prices(old self, shocks, result) }
  claim if succeeds { @pays_contracts(old self, result) }
  claim if succeeds { @goes_shopping(old self, result) }

  // Weekly paydays leave the rules as they'd be with no paydays at all.
  claim if succeeds and @contracts.all(contract => contract.terms.paydays.every_weeks == 1) {
    (old @ledger).works_week_by_week(result.contracts, result.households)
  } by {
    weekly_paydays_change_nothing(old @ledger, @ledger, @contracts, result)
  }

  // No shop comes out of its review with a price that it still needs to raise.
  claim if succeeds { @market.restores_margins(result.number, old @contracts) } by {
    reviews_miss_nothing(old @market, @market, shocks, result.number, old @contracts)
  }

  // With no shock, prices stay where they are, however many weeks go by. Such a week is only
  // refused near the limit.
  claim if (old self).is_at_rest() and shocks.is_empty() and (old self).has_room() { succeeds }
  claim if succeeds and (old self).is_at_rest() and shocks.is_empty() { @is_at_rest() }

  // That's also so after any number of shocks, once their echoes have died out.
  claim if succeeds and (old self).has_settled() and raises_no_cost(shocks) {
    @has_settled() and @stands_still_since(old self)
  } by {
    settled_stays_still(old self, self, shocks, result)
  }

  // No echo passes the shocks that caused it by more than a cent's worth.
  claim every ceiling: Level {
    if succeeds and (old self).is_under(ceiling) and @market.has_supplies_a_cent_under(ceiling) {
      @is_under(ceiling) and result.actual_level <= ceiling
    }
  } by {
    echo_stays_under(old self, self, result, ceiling)
  }

  @run_week(shocks) catch problem {
    match problem {
      UnknownGood(unknown) => fail BadWeek.unknown_good(unknown.good)
      TooLarge(_) => fail BadWeek.too_large
    }
  }
}

fn Economy.run_week(edit self, shocks: [Shock]) -> Week fails UnknownGood | TooLarge {
  claim if fails { identical(self, old self) }
  claim if fails UnknownGood(unknown) { shocks.any(shock => @market.lacks(unknown.good, shock)) }
  claim if succeeds { shocks.all(shock => @market.can_take(shock)) }
  claim if succeeds { @sets_prices(old self, shocks, result) }
  claim if succeeds { @pays_contracts(old self, result) }
  claim if succeeds { @goes_shopping(old self, result) }
  claim if (old self).is_at_rest() and shocks.is_empty() and (old self).has_room() { succeeds }
  claim if succeeds and (old self).is_at_rest() and shocks.is_empty() { @is_at_rest() }

  number = @index.this_week()

  // 1. The shocks land.
  var market = @market.shocked_by(shocks)

  // 2. Shops reprice, by last week's wages and rent.
  market.review(number, @contracts)
  proof quiet_week_gives_no_reason_to_move(self, shocks, market)

  // 3. The index is measured, and a figure is published.
  actual_level = market.level(@households)
  published = @index.latest_figure(actual_level)

  // 4. Contracts are adjusted, which changes what goods cost their shops.
  contracts = adjusted_contracts(@contracts, number, published)
  bill_cents = weekly_bills(contracts)
  goods = goods_this_week(market, bill_cents)

  // 5. Contracts are paid, and households shop.
  closing = @ledger.close_week(number, published, contracts, bill_cents, @households, market)

  proof free_goods_stay_free(self, shocks, market, published, contracts)

  // Nothing can fail from here on, so a week takes effect either in full or not at all.
  @market = market
  @index.end_week(actual_level)
  @contracts = contracts
  @ledger = closing.ledger
  Week {
    number,
    published,
    actual_level,
    goods,
    contracts: closing.contracts,
    households: closing.households,
  }
}

fn goods_this_week(market: Market, bill_cents: Totals) -> List<GoodWeek> fails TooLarge {
  claim succeeds == every _, listing in market.goods {
    listing.rounded_cost(bill_cents.of(:shop(listing.shop))) <= max_cents
  }

  claim if succeeds {
    result.size == market.goods.size and every at, good in result {
      listing = market.goods.value_at(at)
      good.name == market.goods.key_at(at)
        and good.price == listing.price
        and good.cost == listing.rounded_cost(bill_cents.of(:shop(listing.shop)))
    }
  }

  var goods = List<GoodWeek>()
  for name, listing in market.goods {
    goods.push(GoodWeek {
      name,
      price: listing.price,
      cost: listing.reported_cost(bill_cents.of(:shop(listing.shop))),
    })
  }

  goods
}

// The economy is at week 0, with just the scenario's households, goods, contracts and index.
spec fn Economy.opens_as(self, scenario: Scenario) -> Bool {
  @households == scenario.households
    and @ledger.opens_with(scenario.households, scenario.contracts)
    and @market.sells_just(scenario.shops)
    and @contracts.map(contract => contract.terms) == scenario.contracts
    and @index.schedule == scenario.index
    and @index.history() == [opening_level]
}

// The shocks land, shops reprice their thin margins, and the week reports and measures the prices.
spec fn Economy.sets_prices(self, before: Economy, shocks: [Shock], week: Week) -> Bool {
  @market.goods.keys() == before.market.goods.keys()
    and @market.takes_shocks(before.market, shocks)
    and @market.reprices_on_schedule(before.market, week.number)
    and @market.reprices_thin_margins(before.market, week.number, before.contracts)
    and @market.is_at_level(week.actual_level, @households)
    and reports_every_good(week.goods, @market, @contracts)
}

// Contracts are adjusted by the newest published figure, and are paid between their own parties.
spec fn Economy.pays_contracts(self, before: Economy, week: Week) -> Bool {
  @publishes_on_schedule(before, week)
    and @adjusts_on_schedule(before, week)
    and reports_every_contract(week.contracts, @contracts)
    and before.ledger.waits_for_paydays(week.number, @contracts, week.contracts)
    and before.ledger.pays_bills_in_turn(week.contracts)
    and @ledger.carries_debts_from(before.ledger, week.contracts)
    and @ledger.balances_from(before.ledger, week.contracts, week.households)
    and @ledger.counts_income_from(
      before.ledger, week.number, @contracts, week.contracts, week.households,
    )
}

// Each household buys down the same list as ever, at this week's prices and within its allowance.
spec fn Economy.goes_shopping(self, before: Economy, week: Week) -> Bool {
  @households == before.households
    and reports_every_list(week.households, @households)
    and charges_current_prices(week.households, @households, @market, @contracts)
    and @ledger.sets_allowances(week.number, week.published, @contracts, week.households)
    and every household in week.households {
      shops_by_priority(household)
        and keeps_back_its_debts(household)
        and has_power_of_its_income(household)
    }
}

// Every good is reported in the market's order, with its price and what it now costs its shop.
spec fn reports_every_good(weeks: [GoodWeek], market: Market, contracts: [InForce]) -> Bool {
  weeks.size == market.goods.size and every at, week in weeks {
    listing = market.goods.value_at(at)
    week.name == market.goods.key_at(at)
      and week.price == listing.price
      and week.cost == listing.rounded_cost(bills_in_cents(:shop(listing.shop), contracts))
  }
}

// The week's figure is a level that was really recorded, in the newest survey whose delay has
// passed.
spec fn Economy.publishes_on_schedule(self, before: Economy, week: Week) -> Bool {
  Figure { measured_week, level } = week.published
  week.number == before.index.history().size
    and @index.history() == before.index.history() + [week.actual_level]
    and @index.schedule == before.index.schedule
    and @index.schedule.has_published(measured_week, week.number)
    and @index.history().get(measured_week) == level
    and every later: Int {
      later <= measured_week or not @index.schedule.has_published(later, week.number)
    }
}

// A contract changes only on one of its dates, and then by its share of the published inflation.
spec fn Economy.adjusts_on_schedule(self, before: Economy, week: Week) -> Bool {
  @contracts.size == before.contracts.size
    and week.contracts.size == @contracts.size
    and every at, contract in @contracts {
      week.contracts[at].amount == contract.amount()
        and before.contracts[at].becomes(contract, week.number, week.published)
    }
}

// Every price, cost and index figure is what it was at the opening.
spec fn Economy.is_at_rest(self) -> Bool {
  @index.history().all(level => level == opening_level)
    and @contracts.all(contract => contract.level == opening_level)
    and are_unraised(@contracts)
    and @market.is_at_rest(@contracts)
}

// Nothing more will be passed on. No price needs raising, and no level that prices have reached,
// published or not, would raise a contract that's tied to the index.
spec fn Economy.has_settled(self) -> Bool {
  @market.needs_no_raise(@contracts) and every contract in @contracts {
    contract.terms.indexation == 0
      or every level in @index.history() { not contract.has_reached_trigger(level) }
  }
}

// No price or index figure is past this level, and no contract gets more than inflation.
spec fn Economy.is_under(self, ceiling: Level) -> Bool {
  @index.history().all(level => level <= ceiling)
    and @contracts.all(contract => contract.terms.indexation <= 100 and contract.level <= ceiling)
    and every _, listing in @market.goods {
      listing.is_priced_under(ceiling)
        and listing.opening_bills == opening_bills_in_cents(listing.shop, @contracts)
    }
}

// No price, wage or rent has moved, and nor has the level that the index measures.
spec fn Economy.stands_still_since(self, before: Economy) -> Bool {
  @market.has_prices_of(before.market)
    and @contracts.map(contract => contract.amount())
      == before.contracts.map(contract => contract.amount())
    and @index.current_level() == before.index.current_level()
}

// The week's payments can't take any total past the limit.
spec fn Economy.has_room(self) -> Bool {
  @market.basket(@households) <= max_cents
    and @ledger.has_room_for(@contracts, @households, @market)
}
