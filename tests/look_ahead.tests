// What a household plans for, worked out by hand. Amounts are in cents, and lists of figures run
// from week 1.

import /economy { BadWeek }
import /rules/amounts { max_cents }
import /rules/contracts { Contract }
import /scenario { Scenario }
import ./towns { allowances, bread_town, dates, loaves, rent, run, wage }

test "the rent is met, though its paydays and the wage's have different spacings" {
  weeks = run(bread_town([wage(10_000, dates(1, 4)), rent(7000, dates(2, 3))]), 60)
  expect allowances(weeks) == [2125, 2142, 2166, 2200, 2250, 2333, 2500] + List.filled(53, 3000)
  expect loaves(weeks) == List.filled(7, 2) + List.filled(53, 3)
  expect weeks.all(week => week.households[0].debt == 0)
}

test "a raise that's certain is counted on" {
  yearly = Contract { ..wage(100, dates(52, 52)), indexation: 0 }
  var town = bread_town([wage(10_000), rent(6000), yearly])
  town.households[0].savings = 100_000
  town.contracts[0].adjustments = dates(4, 4)
  weeks = run(town, 3, shocks: [100])
  expect allowances(weeks) == [9372, 9400, 9428] and loaves(weeks) == [4, 4, 4]
  expect weeks.all(week => week.contracts[0].paid == 10_000)
}

// The rent is adjusted on its first payday, long before the wage is.
fn town_with_a_rent_rise() -> Scenario {
  bread_town([
    Contract { ..wage(10_000, dates(1, 4)), adjustments: dates(13, 1) },
    Contract { ..rent(4000, dates(4, 4)), adjustments: dates(4, 4) },
  ])
}

test "a rent rise that's certain is saved for" {
  weeks = run(town_with_a_rent_rise(), 4, shocks: [200])
  expect allowances(weeks[..3]) == [4000, 4333, 5000] and loaves(weeks[..3]) == [1, 1, 1]
  expect weeks[3].contracts[1].paid == 24_000 and weeks[3].contracts[1].unpaid == 0
}

test "a rise that isn't published yet isn't planned for" {
  var town = town_with_a_rent_rise()
  town.index.delay_weeks = 4
  expect allowances(run(town, 3, shocks: [200])) == [6000, 6000, 6000]
}

test "a rise is planned for only if it has reached the trigger" {
  var town = town_with_a_rent_rise()
  town.contracts[1].trigger = 200.01
  expect allowances(run(town, 3, shocks: [200])) == [6000, 6000, 6000]
  town.contracts[1].trigger = 200
  expect allowances(run(town, 3, shocks: [200])) == [4000, 4333, 5000]
}

test "a raise that will pass the limit gets no week refused before its own" {
  var town = town_with_a_rent_rise()
  edit contract = town.contracts[each(0, 1)]
  contract.amount = max_cents / 10
  contract.adjustments = dates(4, 4)
  contract.indexation = 10_000
  expect run(town, 3, shocks: [1_000_000]).size == 3
  expect run(town, 4, shocks: [1_000_000]) fails BadWeek.too_large
}
