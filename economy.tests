import ./rules/amounts { max_cents }
import ./rules/contracts { Contract }
import ./rules/pricing { Change }
import ./tests/towns {
  bread_prices, bread_town, cake, paid_on, published_levels, rent, run, small_town, wage, wages,
}
import ./week { ContractWeek }

test "with no shock, every week is like the first" {
  var economy = Economy.new(small_town())
  first = economy.step([])
  expect first.households[0].purchasing_power == 100
  for _ in 0..100 {
    week = economy.step([])
    expect week.goods == first.goods and week.contracts == first.contracts
    expect week.households == first.households and week.published.level == 100
  }
}

// Bread's supplies go from 5.00 to 7.40, so its cost goes from just under 8.00 to just under 10.40.
// That's a shade over 30% more.
test "a shock reaches prices, the index, the wage and the rent in turn, and then echoes" {
  weeks = run(small_town(), 8, shocks: [48])
  expect bread_prices(weeks) == [1000, 1301, 1301, 1301, 1301, 1413, 1413, 1413]
  expect published_levels(weeks) == [10_000, 10_000, 10_000, 13_008, 13_008, 13_008, 13_008, 14_130]
  expect wages(weeks) == [10_000, 10_000, 10_000, 10_000, 13_008, 13_008, 13_008, 13_008]
  expect weeks.map(week => Int(week.contracts[1].amount))
    == [4000, 4000, 4000, 4000, 4000, 4000, 5203, 5203]
}

test "a raise vanishes before the next one arrives" {
  ana = run(small_town(), 9, shocks: [48]).map(week => week.households[0])
  expect ana.map(week => week.purchasing_power.to_int(:floor))
    == [100, 84, 84, 84, 110, 104, 95, 95, 95]
  expect ana[1].purchases.map(purchase => Int(purchase.given_up)) == [0, 1]
}

test "with full indexation, the echoes die out when prices have risen as far as the shock" {
  var town = small_town()
  town.shops[0].thin_below = 100
  last = run(town, 200, shocks: [48])[199]
  expect last.goods.map(good => Int(good.price)) == [1480, 2960]
  expect last.contracts[0].amount == 14_800 and last.households[0].purchasing_power == 100
}

// A cent on bread is worth two and a half cents of this wage, which is most of the bread's cost.
test "rounding the raises doesn't turn one shock into an inflation that never ends" {
  var town = small_town()
  town.households[0].shopping_list.truncate(1)
  edit bakery = town.shops[0]
  bakery.goods.truncate(1)
  bakery.goods[0].supply_cost = 100
  bakery.thin_below = 100
  bakery.usual_sales = 3125
  town.contracts[0].amount = 2500
  last = run(town, 520, shocks: [10])[519]
  expect last.actual_level == 110 and last.contracts[0].amount == 2750
}

// Each is less than half a cent of bread's 5.00, but a year of them comes to 23 cents.
test "small shocks add up" {
  var economy = Economy.new(small_town())
  for _ in 0..51 { _ = economy.step([:one_good("bread", -0.09)]) }
  expect economy.step([:one_good("bread", -0.09)]).goods[0].cost == 800 - 23
}

// The step's claim about a settled economy is only worth having if a shocked one gets there.
test "a shocked economy settles, and then neither a shock of 0% nor cheaper supplies move it" {
  var economy = Economy.new(small_town())
  _ = economy.step([:all_goods(48)])
  claim not economy.has_settled()
  for _ in 0..30 { _ = economy.step([]) }
  claim economy.has_settled()

  settled = economy.step([])
  expect settled.goods.map(good => Int(good.price)) == [1455, 2910]
  change: Change = each(0, -5)
  for _ in 0..20 {
    week = economy.step([:all_goods(change)])
    expect week.contracts == settled.contracts
      and week.households[0].purchases == settled.households[0].purchases
  }
}

test "an economy can settle while a trigger still holds some inflation back" {
  var town = small_town()
  town.contracts[0].trigger = 25
  var economy = Economy.new(town)
  _ = economy.step([:all_goods(48)])
  claim not economy.has_settled()
  for _ in 0..30 { _ = economy.step([]) }
  claim economy.has_settled()

  settled = economy.step([])
  expect settled.published.level == 141.30 and settled.contracts[0].amount == 13_008
}

test "a good that's listed twice is bought at each line's own rank" {
  var town = bread_town([wage(5500)])
  town.shops[0].goods.push(cake)
  town.households[0].shopping_list = [
    Need { good: "bread", quantity: 4 },
    Need { good: "cake", quantity: 1 },
    Need { good: "bread", quantity: 3 },
  ]

  ana = run(town, 2).map(week => week.households[0])
  expect ana[0].purchases.map(line => Int(line.bought)) == [4, 0, 0] and ana[0].savings == 1500
  expect ana[1].purchases.map(line => Int(line.bought)) == [4, 1, 1] and ana[1].savings == 0
}

test "rent that can't be paid is owed, and is paid before any shopping once the wage rises" {
  var town = small_town()
  town.contracts[1].amount = 10_500
  town.contracts[1].indexation = 0
  weeks = run(town, 5, shocks: [48])
  expect weeks[3].households[0].debt == 2000 and weeks[3].households[0].spent == 0
  expect weeks[4].contracts[1] == ContractWeek {
    name: "rent",
    payer: :household("Ana"),
    payee: :outside,
    amount: 10_500,
    paid: 12_500,
    unpaid: 0,
    not_yet_due: 0,
  }
}

// Ana works for Beto, so her wage of 100.00 arrives after the rent's turn and before the loan's.
test "a household that's paid by another doesn't give its rent money to a lower bill" {
  var town = small_town()
  town.households.push(Household { ..town.households[0], name: "Beto", savings: 1_000_000 })
  town.contracts = [
    rent(4000),
    Contract { ..wage(10_000), payer: :household("Beto") },
    Contract { ..rent(10_000), name: "loan" },
  ]

  weeks = run(town, 4)
  expect paid_on(0, weeks) == [0, 4000, 4000, 4000]
  expect paid_on(2, weeks) == [6000, 6000, 6000, 6000]
}

test "a week that's refused changes nothing, even by its earlier shocks" {
  var economy = Economy.new(small_town())
  _ = economy.step([])
  before = copy economy
  expect economy.step([:all_goods(48), :one_good("beef", 1)]) fails :unknown_good("beef")
  expect economy.step([:all_goods(9_000_000_000_000)]) fails :too_large
  expect economy == before
}

test "a scenario is checked, and refused if its basket costs too much to count" {
  var town = small_town()
  town.households[0].shopping_list[0].quantity = max_cents
  expect Economy.new(town) fails :too_large
  town.households.clear()
  expect Economy.new(town) fails :no_households
}

// The claim about a whole echo is only worth having if an economy can meet its conditions.
test "a cent of bread above the shock is a ceiling for its echo" {
  var town = small_town()
  town.shops[0].thin_below = 100
  var economy = Economy.new(town)
  expect economy.level_after_one_rise(48, weeks: 200, ceiling: 148.10) == 148
}
