// A review skips a good that cost nothing at the opening. These lemmas show that it's right to,
// since shocks and raises only multiply a cost.

part of economy

proof fn reviews_miss_nothing(
  before: Market,
  after: Market,
  shocks: [Shock],
  week: Int,
  contracts: [InForce],
) {
  require before.keeps_free_goods_free(contracts) and after.takes_shocks(before, shocks)
  require after.reprices_thin_margins(before, week, contracts)

  claim after.restores_margins(week, contracts)

  prove every name, listing in after.goods {
    not (listing.reviews.includes(week)
      and listing.needs_raise(bills_in_parts(listing.shop, contracts), listing.price))
  } by {
    if before.goods.get(name) is some(was) {
      reviews_raise_as_needed(
        Listing { ..listing, price: was.price },
        listing.price,
        week,
        bills_in_parts(listing.shop, contracts),
      )
    }
  }
}

proof fn supplies_stay_free(
  before: Market,
  after: Market,
  shocks: [Shock],
  week: Int,
  contracts: [InForce],
) {
  require before.keeps_free_goods_free(contracts) and after.takes_shocks(before, shocks)
  require after.reprices_thin_margins(before, week, contracts)

  claim after.keeps_free_goods_free(contracts)
}

proof fn bills_stay_free(
  market: Market,
  before: [InForce],
  after: [InForce],
  week: Int,
  figure: Figure,
) {
  require market.keeps_free_goods_free(before) and after.size == before.size
  require every at, contract in before { contract.becomes(after[at], week, figure) }

  claim market.keeps_free_goods_free(after)

  prove every at, contract in before { contract.amount() > 0 or after[at].amount() == 0 }
}
