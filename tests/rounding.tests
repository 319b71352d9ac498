// How far one shock takes prices, where a cent is much of a cost or a price. Amounts are in cents.

import /rules/pricing { Change }
import /scenario { Good, Need, Scenario }
import /week { Week }
import ./towns { bread_town, echo_town, run, wage }

fn ten_years_after(shock: Change, town: Scenario) -> Week { run(town, 521, [shock])[520] }

test "the echo stops at the shock" {
  dear = echo_town(94_900, price: 1000, supply_cost: 50)
  cheap = echo_town(93_000, price: 100, supply_cost: 5)
  expect ten_years_after(10, dear).goods[0].price == 1100
  expect ten_years_after(10, cheap).goods[0].price == 110
}

test "two cheap goods don't push each other past the shock" {
  var town = echo_town(96_000, price: 100, supply_cost: 2)
  town.shops[0].goods.push(Good { name: "milk", price: 110, supply_cost: 3 })
  town.households[0].shopping_list.push(Need { good: "milk", quantity: 6 })
  last = ten_years_after(25, town)
  expect last.goods.map(good => Int(good.price)) == [125, 138] and last.actual_level == 125.24
}

test "a shock is neither doubled nor lost" {
  var town = bread_town([wage(10_000)])
  town.shops[0].goods[0].supply_cost = 5
  expect ten_years_after(9, town).goods[0].price == 1090
  expect ten_years_after(10, town).goods[0].price == 1100
}

// The wage of a cent is a tenth of the bread's cost, and is paid as two once prices are up by half.
test "a wage that's rounded up doesn't carry prices past the shock" {
  var town = echo_town(1, price: 100, supply_cost: 90)
  town.shops[0].usual_sales = 10
  last = ten_years_after(60, town)
  expect last.contracts[0].amount == 2 and last.goods[0].price == 160
}
