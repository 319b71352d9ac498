// Paydays, worked out by hand. Amounts are in cents, and lists of figures run from week 1.

import /economy { BadWeek, Economy }
import /market { Shock }
import /rules/amounts { Cents, max_cents }
import /rules/calendar { Calendar, Weeks }
import /rules/contracts { Contract }
import /rules/parties { Party }
import /scenario { Household, Need, Scenario }
import /week { HouseholdWeek, Week }
import ./towns { small_town }

const weekly = Calendar { first_week: 1, every_weeks: 1 }

fn paydays(first_week: Weeks, every_weeks: Weeks) -> Calendar {
  Calendar { first_week, every_weeks }
}

fn wage(amount: Cents, paydays: Calendar) -> Contract {
  Contract {
    name: "wage",
    payer: :outside,
    payee: :household("Ana"),
    amount,
    paydays,
    adjustments: weekly,
    indexation: 0,
    trigger: 0,
  }
}

fn rent(amount: Cents, paydays: Calendar, landlord: Party = :outside) -> Contract {
  Contract { ..wage(amount, paydays), name: "rent", payer: :household("Ana"), payee: landlord }
}

fn with_a_raise_in(first_week: Weeks, contract: Contract) -> Contract {
  Contract { ..contract, adjustments: Calendar { first_week, every_weeks: 52 }, indexation: 100 }
}

// Ana wants six loaves at 10.00. Prices follow supplies at once, and the index has no delay.
fn town_with(contracts: [Contract]) -> Scenario {
  var town = small_town()
  town.households[0].shopping_list = [Need { good: "bread", quantity: 6 }]
  town.shops[0].reviews = weekly
  town.shops[0].thin_below = 100
  town.index.delay_weeks = 0
  town.contracts = copy contracts
  town
}

fn run(town: Scenario, count: Size, shock: Shock = :all_goods(0), in_week: Int = 1) -> List<Week> {
  var economy = Economy.new(town), weeks = List<Week>()
  for number in 1..=count {
    weeks.push(if number == in_week { economy.step([shock]) } else { economy.step([]) })
  }

  weeks
}

fn paid_on(contract: Size, weeks: [Week]) -> List<Int> {
  weeks.map(week => Int(week.contracts[contract].paid))
}

fn not_yet_due_on(contract: Size, weeks: [Week]) -> List<Int> {
  weeks.map(week => Int(week.contracts[contract].not_yet_due))
}

fn allowances(weeks: [HouseholdWeek]) -> List<Int> { weeks.map(week => Int(week.allowance)) }

fn loaves(weeks: [HouseholdWeek]) -> List<Int> { weeks.map(week => Int(week.purchases[0].bought)) }

test "the rent is kept back" {
  weeks = run(town_with([wage(10_000, paydays(1, 4)), rent(4000, paydays(3, 4))]), 5)
  expect paid_on(0, weeks) == [40_000, 0, 0, 0, 40_000]
  expect paid_on(1, weeks) == [0, 0, 16_000, 0, 0]
  expect not_yet_due_on(0, weeks) == [0, 10_000, 20_000, 30_000, 0]
  expect not_yet_due_on(1, weeks) == [8000, 12_000, 0, 4000, 8000]

  ana = weeks.map(week => week.households[0])
  expect ana.all(
    week => week.allowance == 6000 and week.purchases[0].bought == 6 and week.debt == 0
  )
  expect ana.map(week => Int(week.savings)) == [34_000, 28_000, 6000, 0, 34_000]
  expect ana.all(week => week.counted_income == 10_000 and week.purchasing_power == 100)
}

test "a weekly wage saves up for the rent" {
  var town = town_with([wage(10_000, weekly), rent(4000, paydays(4, 4))])
  town.households[0].shopping_list.push(Need { good: "cake", quantity: 2 })
  weeks = run(town, 5)
  expect paid_on(1, weeks) == [0, 0, 0, 16_000, 0]

  ana = weeks.map(week => week.households[0])
  expect ana.all(week => week.allowance == 6000 and week.purchasing_power == 71.42)
  expect ana.all(week => week.purchases[0].bought == 6 and week.purchases[1].given_up == 2)
  expect ana.map(week => Int(week.savings)) == [4000, 8000, 12_000, 0, 4000]
}

test "a raise arrives late" {
  town = town_with([with_a_raise_in(3, wage(6000, paydays(1, 4)))])
  weeks = run(town, 9, :all_goods(50), in_week: 2)
  expect weeks.map(week => Int(week.goods[0].price)) == [1000] + List.filled(8, 1500)
  expect weeks.map(week => Int(week.contracts[0].amount)) == [6000, 6000] + List.filled(7, 9000)
  expect paid_on(0, weeks) == [24_000, 0, 0, 0, 33_000, 0, 0, 0, 36_000]

  ana = weeks.map(week => week.households[0])
  expect ana.map(week => week.purchasing_power.units)
    == [10_000, 6666, 6666, 6666, 9166, 9166, 9166, 9166, 10_000]
  expect allowances(ana) == [6000, 6000, 6000, 6000, 8250, 8500, 9000, 9000, 9000]
  expect loaves(ana) == [6, 4, 4, 4, 5, 5, 6, 6, 6]
}

test "before the first payday" {
  var town = town_with([wage(6000, paydays(3, 4))])
  town.households[0].savings = 7001
  ana = run(town, 3).map(week => week.households[0])
  expect ana.map(week => Int(week.income)) == [0, 0, 24_000]
  expect allowances(ana) == [3500, 4001, 6000] and loaves(ana) == [3, 4, 6]
  expect ana.all(week => week.counted_income == 6000 and week.purchasing_power == 100)
}

test "late rent doesn't wait for the next payday" {
  var town = town_with([wage(10_000, weekly), rent(4000, paydays(1, 4), :household("Rosa"))])
  town.households.push(Household {
    name: "Rosa",
    savings: 0,
    shopping_list: [Need { good: "bread", quantity: 4 }],
  })

  weeks = run(town, 5)
  expect paid_on(1, weeks) == [10_000, 6000, 0, 0, 16_000]

  ana = weeks.map(week => week.households[0])
  expect ana.map(week => Int(week.debt)) == [6000, 0, 0, 0, 0]
  expect allowances(ana) == [0, 4000, 4666, 5000, 5000] and loaves(ana) == [0, 4, 4, 5, 5]

  rosa = weeks.map(week => week.households[1])
  expect rosa.map(week => Int(week.counted_income)) == [2500, 4500, 4500, 4500, 4000]
  expect allowances(rosa) == [2500, 4666, 5000, 6000, 4500] and loaves(rosa) == [2, 4, 4, 4, 4]
}

test "a weekly loan is paid ahead of a rent that isn't due yet" {
  loan = Contract { ..rent(6000, weekly), name: "loan" }
  weeks = run(town_with([wage(10_000, weekly), rent(6000, paydays(4, 4)), loan]), 5)
  expect paid_on(1, weeks) == [0, 0, 0, 22_000, 2000]
  expect paid_on(2, weeks) == [6000, 6000, 6000, 0, 8000]
  expect weeks[3].contracts[1].unpaid == 2000 and weeks[3].contracts[2].unpaid == 6000
  expect loaves(weeks.map(week => week.households[0])) == [0, 0, 0, 0, 0]
}

test "no cent goes uncounted" {
  var town = town_with([with_a_raise_in(4, wage(1000, paydays(1, 3)))])
  town.households[0].shopping_list[0].quantity = 1
  weeks = run(town, 6, :all_goods(0.2), in_week: 4)
  expect weeks[3].goods[0].price == 1002 and weeks[3].contracts[0].amount == 1002
  expect weeks[3].contracts[0].paid == 3002
  expect weeks[3..].map(week => Int(week.households[0].counted_income)) == [1000, 1001, 1001]
}

test "paydays are at most 52 weeks apart, and the first comes within that spacing" {
  bad = each(paydays(5, 4), paydays(1, 53), paydays(53, 53), paydays(1, 1 << 56))
  expect Economy.new(town_with([rent(1, weekly), wage(10_000, bad)])) fails :bad_paydays("wage")
  expect paid_on(0, run(town_with([wage(10_000, paydays(52, 52))]), 52))
    == List.filled(51, 0) + [520_000]
}

test "a contract can open with a trillion pesos built up, but no more" {
  expect Economy.new(town_with([wage(2_000_000_000_000, paydays(1, 52))])) fails :too_large
  expect Economy.new(town_with([wage(max_cents / 50 + 1, paydays(2, 52))])) fails :too_large
  _ = Economy.new(town_with([wage(max_cents / 50, paydays(2, 52))]))
}

test "a week that would build up more than a trillion pesos is refused" {
  var economy = Economy.new(town_with([wage(max_cents / 2, paydays(4, 4))]))
  _ = economy.step([])
  expect economy.step([]).contracts[0].not_yet_due == max_cents
  before = copy economy
  expect economy.step([]) fails :too_large
  expect economy == before
}

test "a household's counted income has the limit, and nobody else has any to count" {
  half = wage(max_cents / 2, paydays(2, 2))
  expect run(town_with([half, half]), 1)[0].households[0].counted_income == max_cents
  tip = Contract { ..half, payer: :shop("bakery"), amount: 1 }
  expect run(town_with([half, half, tip]), 1) fails BadWeek.too_large

  var town = town_with([rent(max_cents / 2, paydays(2, 2))])
  town.households.push(Household { ..town.households[0], name: "Beto" })
  town.contracts.push(Contract {
    ..town.contracts[0],
    payer: :household("Beto"),
    amount: max_cents / 2 + 1,
  })

  expect run(town, 1)[0].households.all(week => week.counted_income == 0)
}

test "sums in the look-ahead never get a week refused" {
  var town = town_with([wage(max_cents / 2, weekly), rent(max_cents / 4, paydays(52, 52))])
  expect run(town, 1)[0].households[0].allowance == max_cents / 4
}

test "the total of a payer's weekly amounts has the limit, even in a week when they aren't all due" {
  var town =
    town_with([with_a_raise_in(1, wage(max_cents / 2, weekly)), wage(max_cents / 2, paydays(2, 2))])
  town.contracts[1].payee = :shop("bakery")
  expect run(town, 1)[0].contracts[1].paid == 0
  expect run(town, 1, :all_goods(1)) fails BadWeek.too_large
}
