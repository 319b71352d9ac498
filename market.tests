import ./rules/amounts { Cents }
import ./rules/contracts { Contract }
import ./tests/towns { small_town, wage }

fn bakery_wage(amount: Cents) -> List<InForce> {
  [InForce.new(Contract { ..wage(amount), payer: :shop("bakery") })]
}

fn opening_market() -> Market { Market.open(small_town().shops, bakery_wage(10_000)) }

fn Market.prices(self) -> List<Int> { @goods.values().map(listing => Int(listing.price)) }

test "a good may open at its cost, but not below it" {
  expect Market.open(small_town().shops, bakery_wage(16_667)).prices() == [1000, 2000]
  expect Market.open(small_town().shops, bakery_wage(16_668)) fails :priced_below_cost(
    "bread",
    1001,
  )
}

test "a shock to one good moves its price alone, and the index by its weight" {
  var market = opening_market()
  market.shock(:one_good("cake", 48))
  market.review(2, bakery_wage(10_000))
  expect market.prices() == [1000, 2601]
  expect market.level(small_town().households) == 110.02
}

test "a shock to all goods moves every price" {
  var market = opening_market()
  market.shock(:all_goods(48))
  market.review(2, bakery_wage(10_000))
  expect market.prices() == [1301, 2601]
}

test "a higher wage is passed on to every good in the shop" {
  var market = opening_market()
  market.review(2, bakery_wage(12_000))
  expect market.prices() == [1074, 2149]
}

test "a shock to a good that nobody sells is refused" {
  var market = opening_market()
  expect market.shock(:one_good("beef", 10)) fails UnknownGood { good: "beef" }
}
