// Trigger clauses, worked out by hand. Amounts are in cents, and lists of figures run from week 1.

import /rules/contracts { Contract, Trigger }
import /scenario { Scenario }
import ./towns { bread_prices, bread_town, dates, paid_on, published_levels, run, wage, wages }

fn town_with_trigger(trigger: Trigger) -> Scenario {
  bread_town([Contract { ..wage(10_000), trigger }])
}

test "a staircase" {
  weeks = run(town_with_trigger(10), 6, shocks: [4, 4, 4, 4, 4, 4])
  expect published_levels(weeks) == [10_400, 10_820, 11_250, 11_700, 12_170, 12_660]
  expect wages(weeks) == [10_000, 10_000, 11_250, 11_250, 11_250, 12_660]
  expect wages(run(town_with_trigger(0), 6, shocks: [4, 4, 4, 4, 4, 4]))
    == [10_400, 10_820, 11_250, 11_700, 12_170, 12_660]
}

test "just reaching the trigger is enough" {
  expect wages(run(town_with_trigger(10), 3, shocks: [10, 0, 0])) == [11_000, 11_000, 11_000]
  expect wages(run(town_with_trigger(10.01), 3, shocks: [10, 0, 0])) == [10_000, 10_000, 10_000]
}

test "a trigger is in percent, not points" {
  weeks = run(town_with_trigger(10), 3, shocks: [20, 9, 1])
  expect published_levels(weeks) == [12_000, 13_080, 13_220]
  expect wages(weeks) == [12_000, 12_000, 13_220]
}

test "with half indexation, the trigger is still compared with the rise in prices" {
  var town = town_with_trigger(10)
  town.contracts[0].indexation = 50
  weeks = run(town, 3, shocks: [8, 5, 0])
  expect published_levels(weeks) == [10_800, 11_340, 11_340]
  expect wages(weeks) == [10_000, 10_670, 10_670]
}

test "there's no back pay for the weeks that a trigger held a raise back" {
  var town = town_with_trigger(10)
  town.contracts[0].paydays = dates(1, 4)
  weeks = run(town, 5, shocks: [0, 6, 6, 0, 0])
  expect wages(weeks) == [10_000, 10_000, 11_240, 11_240, 11_240]
  expect paid_on(0, weeks) == [40_000, 0, 0, 0, 43_720]
}

test "the echo stops early" {
  var town = town_with_trigger(10)
  town.contracts[0].payer = :shop("bakery")
  weeks = run(town, 6, shocks: [20, 0, 0, 0, 0, 0])
  expect bread_prices(weeks) == [1167] + List.filled(5, 1195)
  expect wages(weeks) == List.filled(6, 11_670)

  town.contracts[0].trigger = 0
  no_clause = run(town, 6, shocks: [20, 0, 0, 0, 0, 0])
  expect bread_prices(no_clause) == [1167, 1195] + List.filled(4, 1200)
  expect wages(no_clause) == [11_670, 11_950] + List.filled(4, 12_000)
}

test "a trigger that's reached between a contract's dates waits for the next one" {
  var town = town_with_trigger(10)
  town.contracts[0].adjustments = dates(1, 3)
  weeks = run(town, 4, shocks: [4, 25, 0, 0])
  expect published_levels(weeks) == [10_400, 13_000, 13_000, 13_000]
  expect wages(weeks) == [10_000, 10_000, 10_000, 13_000]
}

test "a trigger waits for the rise to be published" {
  var town = town_with_trigger(10)
  town.index.delay_weeks = 2
  expect wages(run(town, 4, shocks: [4, 25, 0, 0])) == [10_000, 10_000, 10_000, 13_000]
}
