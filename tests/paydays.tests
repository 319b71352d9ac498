// Paydays, worked out by hand. Amounts are in cents, and lists of figures run from week 1.

import /economy { BadWeek, Economy }
import /rules/amounts { max_cents }
import /rules/calendar { Weeks }
import /rules/contracts { Contract }
import /scenario { Household, Need }
import /week { Week }
import ./towns {
  allowances, bread_prices, bread_town, cake, dates, loaves, paid_on, rent, run, wage, wages,
}

fn with_a_raise_in(first_week: Weeks, contract: Contract) -> Contract {
  Contract { ..contract, adjustments: dates(first_week, 52) }
}

fn not_yet_due_on(contract: Size, weeks: [Week]) -> List<Int> {
  weeks.map(week => Int(week.contracts[contract].not_yet_due))
}

test "the rent is kept back" {
  weeks = run(bread_town([wage(10_000, dates(1, 4)), rent(4000, dates(3, 4))]), 5)
  expect paid_on(0, weeks) == [40_000, 0, 0, 0, 40_000]
  expect paid_on(1, weeks) == [0, 0, 16_000, 0, 0]
  expect not_yet_due_on(0, weeks) == [0, 10_000, 20_000, 30_000, 0]
  expect not_yet_due_on(1, weeks) == [8000, 12_000, 0, 4000, 8000]

  ana = weeks.map(week => week.households[0])
  expect ana.all(
    week => week.allowance == 6000 and week.purchases[0].bought == 6 and week.debt == 0
  )
  expect ana.map(week => Int(week.savings)) == [34_000, 28_000, 6000, 0, 34_000]
  expect ana.all(week => week.counted_income == 10_000 and week.purchasing_power == 100)
}

test "a weekly wage saves up for the rent" {
  var town = bread_town([wage(10_000), rent(4000, dates(4, 4))])
  town.shops[0].goods.push(cake)
  town.households[0].shopping_list.push(Need { good: "cake", quantity: 2 })
  weeks = run(town, 5)
  expect paid_on(1, weeks) == [0, 0, 0, 16_000, 0]

  ana = weeks.map(week => week.households[0])
  expect ana.all(week => week.allowance == 6000 and week.purchasing_power == 71.42)
  expect ana.all(week => week.purchases[0].bought == 6 and week.purchases[1].given_up == 2)
  expect ana.map(week => Int(week.savings)) == [4000, 8000, 12_000, 0, 4000]
}

test "a raise arrives late" {
  town = bread_town([with_a_raise_in(3, wage(6000, dates(1, 4)))])
  weeks = run(town, 9, shocks: [0, 50])
  expect bread_prices(weeks) == [1000] + List.filled(8, 1500)
  expect wages(weeks) == [6000, 6000] + List.filled(7, 9000)
  expect paid_on(0, weeks) == [24_000, 0, 0, 0, 33_000, 0, 0, 0, 36_000]

  ana = weeks.map(week => week.households[0])
  expect ana.map(week => week.purchasing_power.units)
    == [10_000, 6666, 6666, 6666, 9166, 9166, 9166, 9166, 10_000]
  expect allowances(weeks) == [6000, 6000, 6000, 6000, 8250, 8500, 9000, 9000, 9000]
  expect loaves(weeks) == [6, 4, 4, 4, 5, 5, 6, 6, 6]
}

test "before the first payday" {
  var town = bread_town([wage(6000, dates(3, 4))])
  town.households[0].savings = 7001
  weeks = run(town, 3)
  ana = weeks.map(week => week.households[0])
  expect ana.map(week => Int(week.income)) == [0, 0, 24_000]
  expect allowances(weeks) == [3500, 4001, 6000] and loaves(weeks) == [3, 4, 6]
  expect ana.all(week => week.counted_income == 6000 and week.purchasing_power == 100)
}

test "late rent doesn't wait for the next payday" {
  var town = bread_town([wage(10_000), rent(4000, dates(1, 4), :household("Rosa"))])
  town.households.push(Household {
    name: "Rosa",
    savings: 0,
    shopping_list: [Need { good: "bread", quantity: 4 }],
  })

  weeks = run(town, 5)
  expect paid_on(1, weeks) == [10_000, 6000, 0, 0, 16_000]

  ana = weeks.map(week => week.households[0])
  expect ana.map(week => Int(week.debt)) == [6000, 0, 0, 0, 0]
  expect allowances(weeks) == [0, 4000, 4666, 5000, 5000] and loaves(weeks) == [0, 4, 4, 5, 5]

  rosa = weeks.map(week => week.households[1])
  expect rosa.map(week => Int(week.counted_income)) == [2500, 4500, 4500, 4500, 4000]
  expect allowances(weeks, household: 1) == [2500, 4666, 5000, 6000, 4500]
  expect loaves(weeks, household: 1) == [2, 4, 4, 4, 4]
}

test "a weekly loan is paid ahead of a rent that isn't due yet" {
  loan = Contract { ..rent(6000), name: "loan" }
  weeks = run(bread_town([wage(10_000), rent(6000, dates(4, 4)), loan]), 5)
  expect paid_on(1, weeks) == [0, 0, 0, 22_000, 2000]
  expect paid_on(2, weeks) == [6000, 6000, 6000, 0, 8000]
  expect weeks[3].contracts[1].unpaid == 2000 and weeks[3].contracts[2].unpaid == 6000
  expect loaves(weeks) == [0, 0, 0, 0, 0]
}

test "no cent goes uncounted" {
  var town = bread_town([with_a_raise_in(4, wage(1000, dates(1, 3)))])
  town.households[0].shopping_list[0].quantity = 1
  weeks = run(town, 6, shocks: [0, 0, 0, 0.2])
  expect weeks[3].goods[0].price == 1002 and weeks[3].contracts[0].amount == 1002
  expect weeks[3].contracts[0].paid == 3002
  expect weeks[3..].map(week => Int(week.households[0].counted_income)) == [1000, 1001, 1001]
}

test "paydays are at most 52 weeks apart, and the first comes within that spacing" {
  bad = each(dates(5, 4), dates(1, 53), dates(53, 53), dates(1, 1 << 56))
  expect Economy.new(bread_town([rent(1), wage(10_000, bad)])) fails :bad_paydays("wage")
  expect paid_on(0, run(bread_town([wage(10_000, dates(52, 52))]), 52))
    == List.filled(51, 0) + [520_000]
}

test "a contract can open with a trillion pesos built up, but no more" {
  expect Economy.new(bread_town([wage(2_000_000_000_000, dates(1, 52))])) fails :too_large
  expect Economy.new(bread_town([wage(max_cents / 50 + 1, dates(2, 52))])) fails :too_large
  _ = Economy.new(bread_town([wage(max_cents / 50, dates(2, 52))]))
}

test "a week that would build up more than a trillion pesos is refused" {
  var economy = Economy.new(bread_town([wage(max_cents / 2, dates(4, 4))]))
  _ = economy.step([])
  expect economy.step([]).contracts[0].not_yet_due == max_cents
  before = copy economy
  expect economy.step([]) fails :too_large
  expect economy == before
}

test "a household's counted income has the limit, and nobody else has any to count" {
  half = wage(max_cents / 2, dates(2, 2))
  expect run(bread_town([half, half]), 1)[0].households[0].counted_income == max_cents
  tip = Contract { ..half, payer: :shop("bakery"), amount: 1 }
  expect run(bread_town([half, half, tip]), 1) fails BadWeek.too_large

  var town = bread_town([rent(max_cents / 2, dates(2, 2))])
  town.households.push(Household { ..town.households[0], name: "Beto" })
  town.contracts.push(Contract {
    ..town.contracts[0],
    payer: :household("Beto"),
    amount: max_cents / 2 + 1,
  })

  expect run(town, 1)[0].households.all(week => week.counted_income == 0)
}

test "sums in the look-ahead never get a week refused" {
  var town = bread_town([wage(max_cents / 2), rent(max_cents / 4, dates(52, 52))])
  expect run(town, 1)[0].households[0].allowance == max_cents / 4
}

test "the total of a payer's weekly amounts has the limit, even in a week when they aren't all due" {
  fixed = Contract { ..wage(max_cents / 2, dates(2, 2)), payee: :shop("bakery"), indexation: 0 }
  town = bread_town([wage(max_cents / 2), fixed])
  expect run(town, 1)[0].contracts[1].paid == 0
  expect run(town, 1, shocks: [1]) fails BadWeek.too_large
}
