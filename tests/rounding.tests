// How far one shock takes prices, where a cent is much of a cost or a price. Amounts are in cents.

import /economy { Economy }
import /rules/amounts { Cents, Price }
import /rules/pricing { Change }
import /scenario { Good, Need, Scenario }
import /week { Week }
import ./towns { bread_town }

fn bakery_pays(wage: Cents, price: Price, supply_cost: Cents) -> Scenario {
  var town = bread_town()
  town.shops[0].goods = [Good { name: "bread", price, supply_cost }]
  town.contracts[0].payer = :shop("bakery")
  town.contracts[0].amount = wage
  town
}

// Returns the week ten years after the shock.
fn long_after(shock: Change, town: Scenario) -> Week {
  var economy = Economy.new(town)
  _ = economy.step([:all_goods(shock)])
  for _ in 0..519 { _ = economy.step([]) }
  economy.step([])
}

test "the echo stops at the shock" {
  expect long_after(10, bakery_pays(94_900, price: 1000, supply_cost: 50)).goods[0].price == 1100
  expect long_after(10, bakery_pays(93_000, price: 100, supply_cost: 5)).goods[0].price == 110
}

test "two cheap goods don't push each other past the shock" {
  var town = bakery_pays(96_000, price: 100, supply_cost: 2)
  town.shops[0].goods.push(Good { name: "milk", price: 110, supply_cost: 3 })
  town.households[0].shopping_list.push(Need { good: "milk", quantity: 6 })
  last = long_after(25, town)
  expect last.goods.map(good => Int(good.price)) == [125, 138] and last.actual_level == 125.24
}

test "a shock is neither doubled nor lost" {
  var town = bread_town()
  town.shops[0].goods[0].supply_cost = 5
  expect long_after(9, town).goods[0].price == 1090
  expect long_after(10, town).goods[0].price == 1100
}

// The wage of a cent is a tenth of the bread's cost, and is paid as two once prices are up by half.
test "a wage that's rounded up doesn't carry prices past the shock" {
  var town = bakery_pays(1, price: 100, supply_cost: 90)
  town.shops[0].usual_sales = 10
  last = long_after(60, town)
  expect last.contracts[0].amount == 2 and last.goods[0].price == 160
}
