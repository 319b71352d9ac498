// All the goods on sale, in every shop.

import ./rules/amounts { Price, TooLarge, max_cents, to_cents, whole }
import ./rules/contracts {
  InForce, ShopBillParts, are_unraised, bills_in_cents, bills_in_parts, unraised_bills_are_whole,
  weekly_bills,
}
import ./rules/price_index { Level, level_of, opening_level }
import ./rules/pricing { Change, Listing, changed_by, unit_cost }
import ./rules/shopping { Line }
import ./rules/unrounded { Unrounded, parts_per_cent }
import ./scenario {
  BadScenario, Good, Household, Need, Shop, goods_sold_by, has_no_repeats, names_of,
}

// A lasting change in what shops pay for supplies, as a percentage. 50 makes them half as dear
// again, and -100 makes them free.
pub type Shock =
  // Every good is hit, as in a devaluation.
  | all_goods(Change)
  // One good is hit, as in a drought.
  | one_good(good: Text, change: Change)

// A shock named a good that no shop sells.
pub data UnknownGood { good: Text }

// The goods by name, in the scenario's order.
pub data Market { goods: Map<Text, Listing> }

pub fn Market.open(shops: [Shop], contracts: [InForce]) -> Market fails BadScenario | TooLarge {
  proved require has_no_repeats(goods_sold_by(shops)) and are_unraised(contracts)

  claim if succeeds { result.is_at_rest(contracts) }
  claim if succeeds { result.sells_just(shops) }
  claim if fails BadScenario(problem) {
    problem is :priced_below_cost(name, cost) and any shop in shops {
      any good in shop.goods {
        good.name == name
          and cost > good.price
          and cost == shop.cost_of(good, bills_in_cents(:shop(shop.name), contracts))
      }
    }
  }

  bill_cents = weekly_bills(contracts)
  proof unraised_bills_are_whole(contracts)
  var goods = Map<Text, Listing>()
  for at, shop in shops {
    invariant goods.keys() == goods_sold_by(shops[..at])
    invariant every done in shops[..at] { lists(goods, done, done.goods) }
    invariant Market { goods }.is_at_rest(contracts)

    opening_bills = bill_cents.of(:shop(shop.name))
    for line, good in shop.goods {
      invariant goods.keys() == goods_sold_by(shops[..at]) + names_of(shop.goods[..line])
      invariant every done in shops[..at] { lists(goods, done, done.goods) }
      invariant lists(goods, shop, shop.goods[..line])
      invariant Market { goods }.is_at_rest(contracts)

      // The names so far are the start of a list with no repeats, so this one replaces none of
      // them.
      prove goods_sold_by(shops)
        == goods_sold_by(shops[..at]) + names_of(shop.goods) + goods_sold_by(shops[at + 1..])
      prove goods_sold_by(shops)[goods.size] == good.name
      prove every earlier, name in goods.keys() { goods_sold_by(shops)[earlier] == name }
      prove not goods.has(good.name)
      cost = unit_cost(good.supply_cost, good.price, opening_bills, shop.usual_sales)
      if cost > good.price { fail BadScenario.priced_below_cost(good.name, cost) }
      goods[good.name] = Listing {
        shop: shop.name,
        reviews: shop.reviews,
        thin_below: shop.thin_below,
        usual_sales: shop.usual_sales,
        opening_price: good.price,
        opening_supplies: good.supply_cost,
        opening_bills,
        supply_cost: Unrounded.new(good.supply_cost),
        price: good.price,
      }
    }
  }

  Market { goods }
}

// Returns the market after the shocks, which land in order.
pub fn Market.shocked_by(self, shocks: [Shock]) -> Market fails UnknownGood | TooLarge {
  claim if fails { not shocks.is_empty() }
  claim if fails UnknownGood(unknown) { shocks.any(shock => @lacks(unknown.good, shock)) }
  claim if succeeds { shocks.all(shock => @can_take(shock)) }
  claim if succeeds {
    result.differs_only_in_supplies(self) and result.takes_shocks(self, shocks)
  }

  var market = copy self
  for shock in shocks { market.shock(shock) }
  market
}

fn Market.shock(edit self, shock: Shock) fails UnknownGood | TooLarge {
  claim if fails UnknownGood(unknown) { (old self).lacks(unknown.good, shock) }
  claim if succeeds {
    (old self).can_take(shock) and @differs_only_in_supplies(old self)
  }

  claim if succeeds {
    every name, listing in @goods {
      (old @goods).get(name) is some(was)
        and listing.supply_cost.parts == shock.applied_to(name, was.supply_cost.parts)
    }
  }

  match shock {
    :all_goods(change) => for _, edit listing in @goods { listing.shock(change) }
    :one_good(good, change) => {
      edit listing = @goods.get(good) else fail UnknownGood { good }
      listing.shock(change)
    }
  }
}

// Has each shop whose date it is reprice the goods whose margins have worn thin.
pub fn Market.review(edit self, week: Int, contracts: [InForce]) fails TooLarge {
  claim if succeeds { @reprices_on_schedule(old self, week) }
  claim if (old self).is_at_rest(contracts) {
    if succeeds {
      @is_at_rest(contracts)
    } else {
      contracts.sum(contract => contract.amount()) > max_cents
    }
  }

  claim if succeeds { @goods.keys() == (old @goods).keys() }
  claim if succeeds {
    every name, listing in @goods {
      (old @goods).get(name) is some(was)
        and listing.is_review_of(was, week, bills_in_parts(was.shop, contracts))
    }
  }

  bill_parts = ShopBillParts.new(contracts)
  for _, edit listing in @goods {
    spec was = listing
    listing.price = listing.reviewed_price(week, bill_parts.of(listing.shop))
    prove listing.is_review_of(was, week, bill_parts.of(was.shop))
  }
}

// The index's basket is everything on every household's list, whether it's bought or given up.
pub fn Market.level(self, households: [Household]) -> Level fails TooLarge {
  proved require not households.is_empty() and @stocks(households)

  claim never panics
  claim fails == (max(@basket(households), @opening_basket(households)) > max_cents)
  claim if succeeds { @is_at_level(result, households) }
  claim if succeeds and every _, listing in @goods { listing.price == listing.opening_price } {
    result == opening_level
  }

  var cost_now = 0, opening_cost = 0
  for at, household in households {
    invariant cost_now == @basket(households[..at])
    invariant opening_cost == @opening_basket(households[..at])
    invariant at == 0 or opening_cost > 0

    list = household.shopping_list
    for line, need in list {
      invariant cost_now == @basket(households[..at]) + @price_of(list[..line])
      invariant opening_cost == @opening_basket(households[..at]) + @opening_price_of(list[..line])
      invariant (at == 0 and line == 0) or opening_cost > 0

      listing = @listing(need.good)
      cost_now = to_cents(i128(need.quantity) * listing.price + cost_now)
      opening_cost = to_cents(i128(need.quantity) * listing.opening_price + opening_cost)
    }
  }

  level_of(cost_now, Price.of(opening_cost) else panic("a checked scenario has a basket"))
}

pub fn Market.priced(self, list: [Need]) -> List<Line> {
  proved require @sells(list)

  claim never panics
  claim result.size == list.size and every at, line in result {
    line.good == list[at].good
      and line.quantity == list[at].quantity
      and @goods.get(line.good)?.price == line.price
  }

  claim result.sum(line => line.quantity * line.price) == @price_of(list)

  list.map(need => Line {
    good: need.good,
    quantity: need.quantity,
    price: @listing(need.good).price,
  })
}

fn Market.listing(self, good: Str) -> read Listing {
  @goods.get(good) else panic("a checked scenario's lists name only goods that are on sale")
}

// The shops' goods, and no others, are on sale in the scenario's order and on its terms.
pub spec fn Market.sells_just(self, shops: [Shop]) -> Bool {
  @goods.keys() == goods_sold_by(shops) and every shop in shops { lists(@goods, shop, shop.goods) }
}

spec fn lists(listings: Map<Text, Listing>, shop: Shop, goods: [Good]) -> Bool {
  every good in goods {
    listings.get(good.name) is some(listing)
      and listing.shop == shop.name
      and listing.reviews == shop.reviews
      and listing.thin_below == shop.thin_below
      and listing.usual_sales == shop.usual_sales
      and listing.price == good.price
      and listing.supply_cost.parts == good.supply_cost * parts_per_cent
  }
}

// Every household wants something, and all that it wants is on sale.
pub spec fn Market.stocks(self, households: [Household]) -> Bool {
  every household in households { @sells(household.shopping_list) }
}

pub spec fn Market.sells(self, list: [Need]) -> Bool {
  not list.is_empty() and every need in list { @goods.has(need.good) }
}

// The level is what all the lists cost now as a percentage of what they cost at the opening, to the
// nearest hundredth of a point.
pub spec fn Market.is_at_level(self, level: Level, households: [Household]) -> Bool {
  cost_now = @basket(households)
  opening_cost = @opening_basket(households)
  -opening_cost < 2 * (level.units * opening_cost - cost_now * whole) <= opening_cost
}

pub spec fn Market.basket(self, households: [Household]) -> Int {
  households.sum(household => @price_of(household.shopping_list))
}

pub spec fn Market.opening_basket(self, households: [Household]) -> Int {
  households.sum(household => @opening_price_of(household.shopping_list))
}

// What the whole list costs at today's prices.
pub spec fn Market.price_of(self, list: [Need]) -> Int {
  list.sum(need => need.quantity * (@goods.get(need.good)?.price else 0))
}

pub spec fn Market.opening_price_of(self, list: [Need]) -> Int {
  list.sum(need => need.quantity * (@goods.get(need.good)?.opening_price else 0))
}

// Every good has the price and the supplies that it opened with, and its shop has the same bills.
pub spec fn Market.is_at_rest(self, contracts: [InForce]) -> Bool {
  every _, listing in @goods { listing.is_at_rest(bills_in_parts(listing.shop, contracts)) }
}

// A price can only rise, and only on one of its shop's dates.
pub spec fn Market.reprices_on_schedule(self, before: Market, week: Int) -> Bool {
  every name, listing in @goods {
    before.goods.get(name) is some(was)
      and listing.reviews == was.reviews
      and (listing.price == was.price or (listing.price > was.price and was.reviews.includes(week)))
  }
}

// Only a thin margin is repriced, judged by this week's supplies and what the contracts came to.
pub spec fn Market.reprices_thin_margins(
  self,
  before: Market,
  week: Int,
  contracts: [InForce],
) -> Bool {
  every name, listing in @goods {
    before.goods.get(name) is some(was)
      and listing.has_terms_of(was)
      and Listing { ..listing, price: was.price }.is_reviewed_to(
        listing.price,
        week,
        bills_in_parts(listing.shop, contracts),
      )
  }
}

// Each shop whose date it is has no price left to raise.
pub spec fn Market.restores_margins(self, week: Int, contracts: [InForce]) -> Bool {
  every _, listing in @goods {
    bill_parts = bills_in_parts(listing.shop, contracts)
    not (listing.reviews.includes(week) and listing.needs_raise(bill_parts, listing.price))
  }
}

// A good that cost its shop nothing at the opening still does, so it never needs repricing.
pub spec fn Market.keeps_free_goods_free(self, contracts: [InForce]) -> Bool {
  every _, listing in @goods {
    listing.scaled_opening_cost() > 0
      or (listing.supply_cost.parts == 0 and bills_in_parts(listing.shop, contracts) == 0)
  }
}

// The same goods are on sale in the same order, at the same prices.
pub spec fn Market.differs_only_in_supplies(self, before: Market) -> Bool {
  @goods.keys() == before.goods.keys() and every name, listing in @goods {
    before.goods.get(name) is some(was)
      and listing == Listing { ..was, supply_cost: listing.supply_cost }
  }
}

pub spec fn Market.can_take(self, shock: Shock) -> Bool {
  if shock is :one_good(good, _) { @goods.has(good) } else { true }
}

// The shock names this good, and no shop sells it.
pub spec fn Market.lacks(self, good: Str, shock: Shock) -> Bool {
  shock is :one_good(named, _) and named == good and not @goods.has(good)
}

// Each good's supplies have changed by the shocks that hit it, and by nothing else.
pub spec fn Market.takes_shocks(self, before: Market, shocks: [Shock]) -> Bool {
  every name, listing in @goods {
    before.goods.get(name) is some(was)
      and listing.supply_cost.parts == after_shocks(name, was.supply_cost.parts, shocks)
  }
}

spec fn after_shocks(good: Str, supply_parts: Int, shocks: [Shock]) -> Int {
  claim if supply_parts >= 0 { result >= 0 }
  claim if supply_parts == 0 { result == 0 }
  claim if supply_parts >= 0 and raises_no_cost(shocks) { result <= supply_parts }

  last = shocks.last() else return supply_parts
  last.applied_to(good, after_shocks(good, supply_parts, shocks[..shocks.size - 1]))
}

spec fn Shock.applied_to(self, good: Str, supply_parts: Int) -> Int {
  match self {
    :all_goods(change) => changed_by(supply_parts, change)
    :one_good(hit, change) => if hit == good {
      changed_by(supply_parts, change)
    } else {
      supply_parts
    }
  }
}

// Every shock is of 0% or is a fall, if there are any.
pub spec fn raises_no_cost(shocks: [Shock]) -> Bool {
  every shock in shocks {
    match shock {
      :all_goods(change) | :one_good(_, change) => change <= 0
    }
  }
}

pub spec fn Market.needs_no_raise(self, contracts: [InForce]) -> Bool {
  every _, listing in @goods {
    bill_parts = bills_in_parts(listing.shop, contracts)
    not listing.needs_raise(bill_parts, listing.price)
  }
}

pub spec fn Market.has_prices_of(self, other: Market) -> Bool {
  every name: Text { @goods.get(name)?.price == other.goods.get(name)?.price }
}

pub spec fn Market.has_supplies_a_cent_under(self, ceiling: Level) -> Bool {
  every _, listing in @goods { listing.has_supplies_a_cent_under(ceiling) }
}
