// Why an echo can't pass its shock. Take a ceiling that's a cent's worth above the shock. While the
// index is under it, so is every wage and every cost. A price is then either rounded down, or is
// less than a cent above its supplies, so the index stays under it too.

part of economy

// Returns the level of prices this many weeks after a single rise in all supplies. It's here for
// its claim, which covers any number of calls of `step`.
pub fn Economy.level_after_one_rise(edit self, rise: Change, weeks: Size, ceiling: Level) -> Level
    fails BadWeek {
  proved require @is_at_rest() and rise >= 0 and ceiling >= opening_level
  proved require every contract in @contracts { contract.terms.indexation <= 100 }

  // The ceiling is at least a cent of every good's opening price above the rise.
  proved require every _, listing in @market.goods {
    (ceiling.units - whole - rise.units) * listing.opening_price >= whole
  }

  claim if succeeds { result == @index.current_level() and result <= ceiling }
  claim if succeeds {
    @index.history().size == (old @index).history().size + 1 + weeks
  }

  spec opening = self
  proof rest_is_under(self, ceiling)
  var level = @step([:all_goods(rise)]).actual_level
  proof one_rise_leaves_room(opening.market, @market, rise, ceiling)
  for done in 0..weeks {
    invariant @index.history().size == opening.index.history().size + 1 + done
    invariant @is_under(ceiling) and @market.has_supplies_a_cent_under(ceiling) and level <= ceiling

    spec before = self
    level = @step([]).actual_level
    proof no_shock_leaves_room(before.market, @market, ceiling)
  }

  level
}

proof fn rest_is_under(economy: Economy, ceiling: Level) {
  require economy.is_at_rest() and ceiling >= opening_level
  require every contract in economy.contracts { contract.terms.indexation <= 100 }

  claim economy.is_under(ceiling)
}

proof fn one_rise_leaves_room(before: Market, after: Market, rise: Change, ceiling: Level) {
  require after.takes_shocks(before, [:all_goods(rise)]) and have_same_terms(before, after)
  require every _, listing in before.goods {
    listing.supply_cost.parts == listing.opening_supplies * parts_per_cent
      and (ceiling.units - whole - rise.units) * listing.opening_price >= whole
  }

  claim after.has_supplies_a_cent_under(ceiling)

  prove every _, listing in after.goods { listing.has_supplies_a_cent_under(ceiling) } by {
    prove listing.supply_cost.parts == listing.opening_supplies * (whole + rise.units)
    prove (ceiling.units - whole - rise.units) * listing.opening_price >= whole
  }
}

proof fn no_shock_leaves_room(before: Market, after: Market, ceiling: Level) {
  require after.takes_shocks(before, []) and have_same_terms(before, after)
  require before.has_supplies_a_cent_under(ceiling)

  claim after.has_supplies_a_cent_under(ceiling)
}

spec fn have_same_terms(before: Market, after: Market) -> Bool {
  every name, listing in after.goods {
    before.goods.get(name) is some(was) and listing.has_terms_of(was)
  }
}

proof fn echo_stays_under(before: Economy, after: Economy, week: Week, ceiling: Level) {
  require before.is_under(ceiling) and after.market.has_supplies_a_cent_under(ceiling)
  require after.market.reprices_thin_margins(before.market, week.number, before.contracts)
  require after.publishes_on_schedule(before, week) and after.adjusts_on_schedule(before, week)

  claim after.is_under(ceiling) and week.actual_level <= ceiling

  bills_stay_under(before.contracts, ceiling)
  prove every name, listing in after.market.goods { listing.is_priced_under(ceiling) } by {
    if before.market.goods.get(name) is some(was) {
      bill_parts = bills_in_parts(listing.shop, before.contracts)
      review_stays_under(
        Listing { ..listing, price: was.price },
        listing.price,
        week.number,
        bill_parts,
        ceiling,
      )
    }
  }

  level_stays_under(after.market, after.households, week.actual_level, ceiling)
  prove every at, contract in after.contracts {
    contract.terms == before.contracts[at].terms and contract.level <= ceiling
  }
}

proof fn bills_stay_under(contracts: [InForce], ceiling: Level) {
  require every contract in contracts {
    contract.terms.indexation <= 100 and contract.level <= ceiling
  }

  claim every shop: Text {
    bills_in_parts(shop, contracts) <= opening_bills_in_cents(shop, contracts) * ceiling.units
  }

  if contracts.last() is some(last) { bills_stay_under(contracts[..contracts.size - 1], ceiling) }
}

proof fn review_stays_under(
  listing: Listing,
  price: Int,
  week: Int,
  bill_parts: Int,
  ceiling: Level,
) {
  require listing.is_reviewed_to(price, week, bill_parts)
    and bill_parts <= listing.opening_bills * ceiling.units
  require listing.is_priced_under(ceiling) and listing.has_supplies_a_cent_under(ceiling)

  claim price * whole <= listing.opening_price * ceiling.units

  if price != listing.price {
    if listing.scaled_excess(bill_parts, price) <= 0 {
      // Rounded down, the price has risen by no more than its cost.
      prove listing.scaled_cost(bill_parts) * whole <= listing.scaled_opening_cost() * ceiling.units
      prove price * whole * listing.scaled_opening_cost()
        <= listing.opening_price * ceiling.units * listing.scaled_opening_cost()
    } else {
      // Rounded up, it's less than a cent above its supplies.
      prove listing.is_behind_supplies(price - 1)
    }
  }
}

proof fn level_stays_under(market: Market, households: [Household], level: Level, ceiling: Level) {
  require every _, listing in market.goods { listing.is_priced_under(ceiling) }
  require market.is_at_level(level, households)

  claim level <= ceiling

  basket_stays_under(market, households, ceiling)
}

proof fn basket_stays_under(market: Market, households: [Household], ceiling: Level) {
  require every _, listing in market.goods { listing.is_priced_under(ceiling) }

  claim market.basket(households) * whole <= market.opening_basket(households) * ceiling.units

  if households.last() is some(last) {
    basket_stays_under(market, households[..households.size - 1], ceiling)
    list_stays_under(market, last.shopping_list, ceiling)
  }
}

proof fn list_stays_under(market: Market, list: [Need], ceiling: Level) {
  require every _, listing in market.goods { listing.is_priced_under(ceiling) }

  claim market.price_of(list) * whole <= market.opening_price_of(list) * ceiling.units

  if list.last() is some(last) {
    list_stays_under(market, list[..list.size - 1], ceiling)
    if market.goods.get(last.good) is some(listing) {
      prove last.quantity * listing.price * whole
        <= last.quantity * listing.opening_price * ceiling.units
    }
  }
}
