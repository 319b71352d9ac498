// A review skips a good that cost nothing at the opening. These lemmas show that it's right to,
// since shocks and raises only multiply a cost.

part of economy

proof fn reviews_miss_nothing(
  before: Market,
  after: Market,
  shocks: [Shock],
  week: Int,
  contracts: [InForce],
) {
  require before.keeps_free_goods_free(contracts) and after.takes_shocks(before, shocks)
  require after.reprices_thin_margins(before, week, contracts)

  claim after.restores_margins(week, contracts)

  prove every name, listing in after.goods {
    not (listing.reviews.includes(week)
      and listing.needs_raise(bills_in_parts(listing.shop, contracts), listing.price))
  } by {
    if before.goods.get(name) is some(was) {
      reviews_raise_as_needed(
        Listing { ..listing, price: was.price },
        listing.price,
        week,
        bills_in_parts(listing.shop, contracts),
      )
    }
  }
}

proof fn free_goods_stay_free(
  before: Economy,
  shocks: [Shock],
  market: Market,
  figure: Figure,
  contracts: [InForce],
) {
  spec week = before.index.this_week()

  require market.takes_shocks(before.market, shocks)
  require market.reprices_thin_margins(before.market, week, before.contracts)
  require contracts.size == before.contracts.size
  require every at, was in before.contracts { was.becomes(contracts[at], week, figure) }

  claim market.keeps_free_goods_free(contracts)

  prove market.keeps_free_goods_free(before.contracts)
  prove every at, was in before.contracts { was.amount() > 0 or contracts[at].amount() == 0 }
}
