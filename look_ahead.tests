// What a household plans for, worked out by hand. Amounts are in cents, and lists of figures run
// from week 1.

import ./economy { Economy }
import ./rules/amounts { Cents }
import ./rules/calendar { Calendar, Weeks }
import ./rules/contracts { Contract }
import ./rules/pricing { Change }
import ./sample { bread_town }
import ./scenario { Scenario }
import ./week { HouseholdWeek, Week }

fn dates(first_week: Weeks, every_weeks: Weeks) -> Calendar { Calendar { first_week, every_weeks } }

// Returns the town with its wage, which is contract 0, and a rent that goes outside.
fn town_with_rent(amount: Cents) -> Scenario {
  var town = bread_town()
  wage = town.contracts[0]
  town.contracts.push(Contract { ..wage, name: "rent", payer: wage.payee, payee: :outside, amount })
  town
}

// Runs the weeks with one shock, in the first.
fn run(town: Scenario, count: Size, shock: Change = 0) -> List<Week> {
  var economy = Economy.new(town), weeks = List<Week>()
  weeks.push(economy.step([:all_goods(shock)]))
  while weeks.size < count { weeks.push(economy.step([])) }
  weeks
}

fn allowances(weeks: [Week]) -> List<Int> { weeks.map(week => Int(week.households[0].allowance)) }

fn loaves(weeks: [Week]) -> List<Int> {
  weeks.map(week => Int(week.households[0].purchases[0].bought))
}

test "the rent is met, though its paydays and the wage's have different spacings" {
  var town = town_with_rent(7000)
  town.contracts[0].paydays = dates(1, 4)
  town.contracts[1].paydays = dates(2, 3)
  weeks = run(town, 60)
  expect allowances(weeks) == [2125, 2142, 2166, 2200, 2250, 2333, 2500] + List.filled(53, 3000)
  expect loaves(weeks) == List.filled(7, 2) + List.filled(53, 3)
  expect weeks.all(week => week.households[0].debt == 0)
}
