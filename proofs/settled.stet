// Why an economy that has settled stays still. Each stage of a week leaves the next one no reason
// to move.

part of economy

proof fn settled_stays_still(before: Economy, after: Economy, shocks: [Shock], week: Week) {
  require before.has_settled() and raises_no_cost(shocks)
  require after.households == before.households
  require after.market.goods.keys() == before.market.goods.keys()
  require after.market.takes_shocks(before.market, shocks)
  require after.market.reprices_thin_margins(before.market, week.number, before.contracts)
  require after.publishes_on_schedule(before, week) and after.adjusts_on_schedule(before, week)

  claim after.has_settled() and after.stands_still_since(before)

  prices_stay(before.market, after.market, shocks, week.number, before.contracts)
  level_stays(
    before.market,
    after.market,
    before.households,
    before.index.current_level(),
    after.index.current_level(),
  )
  prove week.actual_level == before.index.current_level()
  prove every at, contract in after.contracts {
    was = before.contracts[at]
    contract.unrounded == was.unrounded
      and contract.terms == was.terms
      and contract.level >= was.level
  }
}

proof fn prices_stay(
  before: Market,
  after: Market,
  shocks: [Shock],
  week: Int,
  contracts: [InForce],
) {
  require before.needs_no_raise(contracts) and raises_no_cost(shocks)
  require after.goods.keys() == before.goods.keys()
  require after.takes_shocks(before, shocks)
    and after.reprices_thin_margins(before, week, contracts)

  claim after.has_prices_of(before) and after.needs_no_raise(contracts)
  claim every name: Text {
    after.goods.get(name)?.opening_price == before.goods.get(name)?.opening_price
  }

  prove every name, listing in after.goods {
    before.goods.get(name)?.price == listing.price
      and not listing.needs_raise(bills_in_parts(listing.shop, contracts), listing.price)
  } by {
    if before.goods.get(name) is some(was) {
      bill_parts = bills_in_parts(listing.shop, contracts)
      shocked = Listing { ..listing, price: was.price }
      cheaper_supplies_need_no_raise(was, shocked, bill_parts)
      reviews_raise_as_needed(shocked, listing.price, week, bill_parts)
    }
  }
}

proof fn level_stays(
  before: Market,
  after: Market,
  households: [Household],
  was: Level,
  level: Level,
) {
  require after.has_prices_of(before)
  require every name: Text {
    after.goods.get(name)?.opening_price == before.goods.get(name)?.opening_price
  }

  require before.is_at_level(was, households) and after.is_at_level(level, households)

  claim level == was

  prove after.basket(households) == before.basket(households)
  prove after.opening_basket(households) == before.opening_basket(households)
}
