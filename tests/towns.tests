// Towns that are small enough to work out by hand, and helpers that run them and read their weeks.
// Amounts are in cents.

import /economy { Economy }
import /rules/amounts { Cents, Price }
import /rules/calendar { Calendar, Weeks }
import /rules/contracts { Contract }
import /rules/parties { Party }
import /rules/price_index { IndexSchedule }
import /rules/pricing { Change }
import /scenario { Good, Household, Need, Scenario, Shop }
import /week { Week }

pub const weekly = Calendar { first_week: 1, every_weeks: 1 }

pub fn dates(first_week: Weeks, every_weeks: Weeks) -> Calendar {
  Calendar { first_week, every_weeks }
}

pub const bread = Good { name: "bread", price: 1000, supply_cost: 500 }
pub const cake = Good { name: "cake", price: 2000, supply_cost: 1000 }

// Ana's wage comes from outside. It's fully indexed, can be adjusted in any week, and has no
// trigger.
pub fn wage(amount: Cents, paydays: Calendar = weekly) -> Contract {
  Contract {
    name: "wage",
    payer: :outside,
    payee: :household("Ana"),
    amount,
    paydays,
    adjustments: weekly,
    indexation: 100,
    trigger: 0,
  }
}

// Ana's rent is on the same terms as her wage.
pub fn rent(amount: Cents, paydays: Calendar = weekly, landlord: Party = :outside) -> Contract {
  Contract { ..wage(amount, paydays), name: "rent", payer: :household("Ana"), payee: landlord }
}

// Ana's wage of 100.00 exactly covers her rent of 40.00, four loaves at 10.00 and a cake at 20.00.
// The wage is about 30% of the bakery's sales, and supplies are 50%, which leaves a margin of 20%.
pub fn small_town() -> Scenario {
  ana = Household {
    name: "Ana",
    savings: 0,
    shopping_list: [Need { good: "bread", quantity: 4 }, Need { good: "cake", quantity: 1 }],
  }

  bakery = Shop {
    name: "bakery",
    goods: [bread, cake],
    reviews: dates(2, 2),
    thin_below: 90,
    usual_sales: 33_334,
  }

  Scenario {
    households: [ana],
    shops: [bakery],
    contracts: [
      Contract { ..wage(10_000), payer: :shop("bakery"), adjustments: dates(5, 5) },
      Contract { ..rent(4000), adjustments: dates(3, 4) },
    ],
    index: IndexSchedule { surveys: weekly, delay_weeks: 2 },
  }
}

// Ana wants six loaves at 10.00. Prices follow supplies at once, and the index has no delay.
pub fn bread_town(contracts: [Contract]) -> Scenario {
  ana = Household { name: "Ana", savings: 0, shopping_list: [Need { good: "bread", quantity: 6 }] }
  bakery = Shop {
    name: "bakery",
    goods: [bread],
    reviews: weekly,
    thin_below: 100,
    usual_sales: 100_000,
  }

  index = IndexSchedule { surveys: weekly, delay_weeks: 0 }
  Scenario { households: [ana], shops: [bakery], contracts, index }
}

// The bakery pays Ana's wage, so each raise comes back in the price of bread.
pub fn echo_town(wage_amount: Cents, price: Price = 1000, supply_cost: Cents = 500) -> Scenario {
  var town = bread_town([Contract { ..wage(wage_amount), payer: :shop("bakery") }])
  town.shops[0].goods = [Good { ..bread, price, supply_cost }]
  town
}

// Runs the town for `count` weeks. The shocks hit all supplies, one a week from week 1.
pub fn run(town: Scenario, count: Size, shocks: [Change] = []) -> List<Week> {
  require shocks.size <= count

  var economy = Economy.new(town), weeks = List<Week>()
  for change in shocks { weeks.push(economy.step([:all_goods(change)])) }
  while weeks.size < count { weeks.push(economy.step([])) }
  weeks
}

// Each of these returns a figure for every week. Bread is the first good, the wage is the first
// contract, and Ana is the first household.
pub fn bread_prices(weeks: [Week]) -> List<Int> { weeks.map(week => Int(week.goods[0].price)) }

pub fn bread_costs(weeks: [Week]) -> List<Int> { weeks.map(week => Int(week.goods[0].cost)) }

pub fn wages(weeks: [Week]) -> List<Int> { weeks.map(week => Int(week.contracts[0].amount)) }

// A level is in hundredths of a point.
pub fn published_levels(weeks: [Week]) -> List<Int> {
  weeks.map(week => week.published.level.units)
}

pub fn paid_on(contract: Size, weeks: [Week]) -> List<Int> {
  weeks.map(week => Int(week.contracts[contract].paid))
}

pub fn allowances(weeks: [Week], household: Size = 0) -> List<Int> {
  weeks.map(week => Int(week.households[household].allowance))
}

pub fn loaves(weeks: [Week], household: Size = 0) -> List<Int> {
  weeks.map(week => Int(week.households[household].purchases[0].bought))
}
