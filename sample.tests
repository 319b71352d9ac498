// Towns that are small enough to work out by hand, for other tests to use.

import ./rules/calendar { Calendar }
import ./rules/contracts { Contract }
import ./rules/price_index { IndexSchedule }
import ./scenario { Good, Household, Need, Scenario, Shop }

// Ana's wage of 100.00 exactly covers her rent of 40.00, four loaves at 10.00 and a cake at 20.00.
// The wage is about 30% of the bakery's sales, and supplies are 50%, which leaves a margin of 20%.
pub fn small_town() -> Scenario {
  ana = Household {
    name: "Ana",
    savings: 0,
    shopping_list: [Need { good: "bread", quantity: 4 }, Need { good: "cake", quantity: 1 }],
  }

  bakery = Shop {
    name: "bakery",
    goods: [
      Good { name: "bread", price: 1000, supply_cost: 500 },
      Good { name: "cake", price: 2000, supply_cost: 1000 },
    ],
    reviews: Calendar { first_week: 2, every_weeks: 2 },
    thin_below: 90,
    usual_sales: 33_334,
  }

  wage = Contract {
    name: "wage",
    payer: :shop("bakery"),
    payee: :household("Ana"),
    amount: 10_000,
    paydays: Calendar { first_week: 1, every_weeks: 1 },
    adjustments: Calendar { first_week: 5, every_weeks: 5 },
    indexation: 100,
    trigger: 0,
  }

  rent = Contract {
    name: "rent",
    payer: :household("Ana"),
    payee: :outside,
    amount: 4000,
    paydays: Calendar { first_week: 1, every_weeks: 1 },
    adjustments: Calendar { first_week: 3, every_weeks: 4 },
    indexation: 100,
    trigger: 0,
  }

  index = IndexSchedule { surveys: Calendar { first_week: 1, every_weeks: 1 }, delay_weeks: 2 }
  Scenario { households: [ana], shops: [bakery], contracts: [wage, rent], index }
}

// Ana wants six loaves at 10.00, and has a fully indexed wage of 100.00 from outside. Prices follow
// supplies at once, the index has no delay, and the wage can be adjusted in any week.
pub fn bread_town() -> Scenario {
  weekly = Calendar { first_week: 1, every_weeks: 1 }
  var town = small_town()
  town.households[0].shopping_list = [Need { good: "bread", quantity: 6 }]
  edit bakery = town.shops[0]
  bakery.goods.truncate(1)
  bakery.reviews = weekly
  bakery.thin_below = 100
  bakery.usual_sales = 100_000
  town.index.delay_weeks = 0
  town.contracts = [Contract { ..town.contracts[0], payer: :outside, adjustments: weekly }]
  town
}
