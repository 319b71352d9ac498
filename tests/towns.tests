// Towns that are small enough to work out by hand, for other tests to use.

import /economy { Economy }
import /rules/calendar { Calendar }
import /rules/contracts { Contract }
import /rules/price_index { IndexSchedule }
import /rules/pricing { Change }
import /scenario { Good, Household, Need, Scenario, Shop }
import /week { Week }

// Ana's wage of 100.00 exactly covers her rent of 40.00, four loaves at 10.00 and a cake at 20.00.
// The wage is about 30% of the bakery's sales, and supplies are 50%, which leaves a margin of 20%.
pub fn small_town() -> Scenario {
  ana = Household {
    name: "Ana",
    savings: 0,
    shopping_list: [Need { good: "bread", quantity: 4 }, Need { good: "cake", quantity: 1 }],
  }

  bakery = Shop {
    name: "bakery",
    goods: [
      Good { name: "bread", price: 1000, supply_cost: 500 },
      Good { name: "cake", price: 2000, supply_cost: 1000 },
    ],
    reviews: Calendar { first_week: 2, every_weeks: 2 },
    thin_below: 90,
    usual_sales: 33_334,
  }

  wage = Contract {
    name: "wage",
    payer: :shop("bakery"),
    payee: :household("Ana"),
    amount: 10_000,
    paydays: Calendar { first_week: 1, every_weeks: 1 },
    adjustments: Calendar { first_week: 5, every_weeks: 5 },
    indexation: 100,
    trigger: 0,
  }

  rent = Contract {
    name: "rent",
    payer: :household("Ana"),
    payee: :outside,
    amount: 4000,
    paydays: Calendar { first_week: 1, every_weeks: 1 },
    adjustments: Calendar { first_week: 3, every_weeks: 4 },
    indexation: 100,
    trigger: 0,
  }

  index = IndexSchedule { surveys: Calendar { first_week: 1, every_weeks: 1 }, delay_weeks: 2 }
  Scenario { households: [ana], shops: [bakery], contracts: [wage, rent], index }
}

// Ana wants six loaves at 10.00, and has a fully indexed wage of 100.00 from outside. Prices follow
// supplies at once, the index has no delay, and the wage can be adjusted in any week.
pub fn bread_town() -> Scenario {
  weekly = Calendar { first_week: 1, every_weeks: 1 }
  var town = small_town()
  town.households[0].shopping_list = [Need { good: "bread", quantity: 6 }]
  edit bakery = town.shops[0]
  bakery.goods.truncate(1)
  bakery.reviews = weekly
  bakery.thin_below = 100
  bakery.usual_sales = 100_000
  town.index.delay_weeks = 0
  town.contracts = [Contract { ..town.contracts[0], payer: :outside, adjustments: weekly }]
  town
}

// Runs the town for `count` weeks. The shocks hit all supplies, one a week from week 1.
pub fn run(town: Scenario, count: Size, shocks: [Change] = []) -> List<Week> {
  var economy = Economy.new(town), weeks = List<Week>()
  for change in shocks { weeks.push(economy.step([:all_goods(change)])) }
  while weeks.size < count { weeks.push(economy.step([])) }
  weeks
}

// Each of these returns a figure for every week. Bread is the first good, and the wage is the first
// contract.
pub fn bread_prices(weeks: [Week]) -> List<Int> { weeks.map(week => Int(week.goods[0].price)) }

pub fn bread_costs(weeks: [Week]) -> List<Int> { weeks.map(week => Int(week.goods[0].cost)) }

pub fn wages(weeks: [Week]) -> List<Int> { weeks.map(week => Int(week.contracts[0].amount)) }

// A level is in hundredths of a point.
pub fn published_levels(weeks: [Week]) -> List<Int> {
  weeks.map(week => week.published.level.units)
}
