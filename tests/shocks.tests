// How shocks reach prices and wages, worked out by hand. Amounts are in cents, and lists of figures
// run from week 1.

import /economy { Economy }
import /rules/contracts { Contract }
import /scenario { Good }
import ./towns {
  bread_costs, bread_prices, bread_town, echo_town, published_levels, run, wage, wages,
}

test "two shocks in one week both land before the review" {
  var economy = Economy.new(bread_town([wage(10_000)]))
  weeks = [economy.step([:all_goods(50), :all_goods(-20)])]
  expect bread_prices(weeks) == [1200] and wages(weeks) == [12_000]
}

test "a fall that comes a week after a rise lowers the cost, but not the price or the wage" {
  weeks = run(bread_town([wage(10_000)]), 2, shocks: [50, -20])
  expect bread_prices(weeks) == [1500, 1500] and wages(weeks) == [15_000, 15_000]
  expect bread_costs(weeks) == [750, 600]
}

test "free supplies stay free" {
  weeks = run(bread_town([wage(10_000)]), 3, shocks: [-100, 1000])
  expect bread_prices(weeks) == [1000, 1000, 1000] and bread_costs(weeks) == [0, 0, 0]
  expect published_levels(weeks) == [10_000, 10_000, 10_000]
}

test "what a shop is paid doesn't lower its costs" {
  var town = echo_town(10_000)
  subsidy = Contract { ..wage(30_000), name: "subsidy", payee: :shop("bakery") }
  if each(false, true) { town.contracts.push(subsidy) }
  weeks = run(town, 4, shocks: [20])
  expect bread_prices(weeks) == [1167, 1195, 1200, 1200]
  expect bread_costs(weeks) == [717, 720, 720, 720]
}

test "a good with no supplies follows the wage, rounded down" {
  var town = echo_town(10_000)
  town.shops[0].goods.push(Good { name: "water", price: 100, supply_cost: 0 })
  weeks = run(town, 4, shocks: [20])
  expect wages(weeks) == [11_670, 11_950, 12_000, 12_000]
  expect weeks.map(week => Int(week.goods[1].price)) == [100, 116, 119, 120]
}

test "raises above inflation spiral until every week is refused" {
  var town = echo_town(90_000, supply_cost: 50)
  town.contracts[0].indexation = 105
  var economy = Economy.new(town)
  _ = economy.step([:all_goods(10)])
  for number in 2..=259 { expect economy.step([]).number == number }
  for _ in 0..3 { expect economy.step([]) fails :too_large }
}
