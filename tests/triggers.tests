// Trigger clauses, worked out by hand. Amounts are in cents, and lists of figures run from week 1.

import /economy { Economy }
import /rules/calendar { Calendar }
import /rules/contracts { Trigger }
import /rules/pricing { Change }
import /scenario { Scenario }
import /week { Week }
import ./towns { bread_town }

fn town_with(trigger: Trigger) -> Scenario {
  var town = bread_town()
  town.contracts[0].trigger = trigger
  town
}

// Runs a week for each rise in the cost of supplies.
fn run(town: Scenario, rises: [Change]) -> List<Week> {
  var economy = Economy.new(town), weeks = List<Week>()
  for rise in rises { weeks.push(economy.step([:all_goods(rise)])) }
  weeks
}

fn index(weeks: [Week]) -> List<Int> { weeks.map(week => week.published.level.units) }

fn wages(weeks: [Week]) -> List<Int> { weeks.map(week => Int(week.contracts[0].amount)) }

fn bread(weeks: [Week]) -> List<Int> { weeks.map(week => Int(week.goods[0].price)) }

test "a staircase" {
  weeks = run(town_with(10), [4, 4, 4, 4, 4, 4])
  expect index(weeks) == [10_400, 10_820, 11_250, 11_700, 12_170, 12_660]
  expect wages(weeks) == [10_000, 10_000, 11_250, 11_250, 11_250, 12_660]
  expect wages(run(town_with(0), [4, 4, 4, 4, 4, 4]))
    == [10_400, 10_820, 11_250, 11_700, 12_170, 12_660]
}

test "just reaching the trigger is enough" {
  expect wages(run(town_with(10), [10, 0, 0])) == [11_000, 11_000, 11_000]
  expect wages(run(town_with(10.01), [10, 0, 0])) == [10_000, 10_000, 10_000]
}

test "a trigger is in percent, not points" {
  weeks = run(town_with(10), [20, 9, 1])
  expect index(weeks) == [12_000, 13_080, 13_220]
  expect wages(weeks) == [12_000, 12_000, 13_220]
}

test "with half indexation, the trigger is still compared with the rise in prices" {
  var town = town_with(10)
  town.contracts[0].indexation = 50
  weeks = run(town, [8, 5, 0])
  expect index(weeks) == [10_800, 11_340, 11_340]
  expect wages(weeks) == [10_000, 10_670, 10_670]
}

test "there's no back pay for the weeks that a trigger held a raise back" {
  var town = town_with(10)
  town.contracts[0].paydays = Calendar { first_week: 1, every_weeks: 4 }
  weeks = run(town, [0, 6, 6, 0, 0])
  expect wages(weeks) == [10_000, 10_000, 11_240, 11_240, 11_240]
  expect weeks.map(week => Int(week.contracts[0].paid)) == [40_000, 0, 0, 0, 43_720]
}

test "the echo stops early" {
  var town = town_with(10)
  town.contracts[0].payer = :shop("bakery")
  weeks = run(town, [20, 0, 0, 0, 0, 0])
  expect bread(weeks) == [1167] + List.filled(5, 1195)
  expect wages(weeks) == List.filled(6, 11_670)

  town.contracts[0].trigger = 0
  no_clause = run(town, [20, 0, 0, 0, 0, 0])
  expect bread(no_clause) == [1167, 1195] + List.filled(4, 1200)
  expect wages(no_clause) == [11_670, 11_950] + List.filled(4, 12_000)
}

test "a trigger that's reached between a contract's dates waits for the next one" {
  var town = town_with(10)
  town.contracts[0].adjustments = Calendar { first_week: 1, every_weeks: 3 }
  weeks = run(town, [4, 25, 0, 0])
  expect index(weeks) == [10_400, 13_000, 13_000, 13_000]
  expect wages(weeks) == [10_000, 10_000, 10_000, 13_000]
}

test "a trigger waits for the rise to be published" {
  var town = town_with(10)
  town.index.delay_weeks = 2
  expect wages(run(town, [4, 25, 0, 0])) == [10_000, 10_000, 10_000, 13_000]
}
