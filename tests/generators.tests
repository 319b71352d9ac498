// Draws towns and shocks for the generated tests. A town has three households, two shops and four
// goods.

import sim
import /market { Shock }
import /rules/amounts { Percent }
import /rules/calendar { Calendar }
import /rules/contracts { Contract }
import /rules/parties { Party }
import /rules/price_index { IndexSchedule }
import /scenario { Good, Household, Need, Scenario, Shop }

pub const good_names: List<Text> = ["bread", "milk", "beef", "shoes"]
const household_names: List<Text> = ["Ana", "Beto", "Carla"]
const shop_names: List<Text> = ["grocer", "market"]

pub fn draw(low: Int, high: Int) -> Int { low + Sim.below(high - low + 1) }

// Round figures are the ones that make ties.
pub fn draw_percent(most: Int) -> Percent {
  Percent.units(if draw(0, 3) < 3 { 2500 * draw(0, most / 25) } else { draw(0, 100 * most) })
}

fn draw_calendar() -> Calendar { Calendar { first_week: draw(1, 6), every_weeks: draw(1, 4) } }

// Half of all contracts are weekly, and most of the rest are paid several times in a short run.
fn draw_paydays() -> Calendar {
  every_weeks = match draw(0, 7) {
    0..=3 => 1
    7 => draw(2, 52)
    else => draw(2, 5)
  }

  Calendar { first_week: draw(1, every_weeks), every_weeks }
}

// Half of all contracts have no clause, and most of the rest have one that a short run can reach.
fn draw_trigger() -> Percent {
  match draw(0, 7) {
    0..=3 => 0
    7 => draw_percent(10_000)
    else => Percent.units(draw(1, 3000))
  }
}

// What a town's amounts are multiplied by. Small ones make rounding matter.
pub table Scale | times: Int {
  cents         | 1
  pesos         | 200_000         // A good costs up to 120,000 pesos, and a wage 400,000 a week.
  near_limit    | 30_000_000_000  // A few weeks' savings or debts can reach a trillion pesos.
}

// Households often run short, at any scale. Some of these towns are refused at the opening.
pub fn draw_town(scale: Scale = :cents) -> Scenario {
  times = scale.times
  var shops = shop_names.map(name => Shop {
    name,
    goods: [],
    reviews: draw_calendar(),
    thin_below: draw_percent(100),
    usual_sales: draw(400 * times, 3000 * times),
  })

  for name in good_names {
    price = draw(1, 60 * times)
    shops[draw(0, 1)].goods.push(Good { name, price, supply_cost: draw(0, price * 2 / 3) })
  }

  households = household_names.map(name => Household {
    name,
    savings: draw(0, 200 * times),
    shopping_list: List.filled_by(draw(1, 4), _ => Need {
      good: good_names[draw(0, 3)],
      quantity: draw(1, 3),
    }),
  })

  var parties: List<Party> = [:outside]
  for name in household_names { parties.push(:household(name)) }
  for name in shop_names { parties.push(:shop(name)) }
  contracts = List.filled_by(draw(0, 10), number => {
    payer = draw(0, 5)
    Contract {
      name: "contract {number}",
      payer: parties[payer],
      payee: parties[(payer + draw(1, 5)) % 6],
      amount: draw(0, 200 * times),
      paydays: draw_paydays(),
      adjustments: draw_calendar(),
      indexation: draw_percent(125),
      trigger: draw_trigger(),
    }
  })

  index = IndexSchedule { surveys: draw_calendar(), delay_weeks: draw(0, 4) }
  Scenario { households, shops, contracts, index }
}

// Draws again until no good opens below its cost. Only a town near the limit has any other reason
// to be refused.
pub fn draw_town_that_opens(scale: Scale) -> Scenario {
  loop {
    town = draw_town(scale)
    if town.shops.all(shop => covers_its_costs(shop, town)) { return town }
  }
}

fn covers_its_costs(shop: Shop, town: Scenario) -> Bool {
  bill_cents = i128(bill_cents_of(shop, town.contracts))
  shop.goods.all(
    good => bill_cents * good.price <= i128(good.price - good.supply_cost) * shop.usual_sales
  )
}

fn bill_cents_of(shop: Shop, contracts: [Contract]) -> Int {
  contracts.filter(bill => bill.payer == :shop(shop.name)).sum(bill => bill.amount)
}

pub fn draw_shocks() -> List<Shock> {
  change = Percent.units(draw(-3000, 6000))
  match draw(0, 7) {
    0 => [:all_goods(change)]
    1 => [:one_good(good_names[draw(0, 3)], change)]
    2 => [:one_good("bread", change), :all_goods(10)]
    else => []
  }
}

// Wages and rent are nearly all of the costs, and the shops pass on every rise, so whatever
// rounding adds to a price comes back to it. No raise is above inflation.
pub fn draw_echoing_town(scale: Scale) -> Scenario {
  var town = draw_town(scale)
  wage_size = sim.one_of([1, 10, 1000]) * scale.times
  for edit contract in town.contracts {
    if contract.payer is :shop(_) { contract.amount = draw(1, 3 * wage_size) }
    contract.indexation = if draw(0, 3) < 3 { 100 } else { draw_percent(100) }
    if draw(0, 3) < 3 { contract.trigger = 0 }
  }

  for edit shop in town.shops {
    bill_cents = bill_cents_of(shop, town.contracts)
    shop.usual_sales = max(bill_cents + bill_cents / 10 + draw(0, 1), 1)
    if draw(0, 3) < 3 { shop.thin_below = 100 }
    for edit good in shop.goods {
      good.supply_cost = draw(0, good.price * (shop.usual_sales - bill_cents) / shop.usual_sales)
    }
  }

  town
}

// Ana has a few contracts with outsiders, whose paydays repeat within 52 weeks. Her bills
// take most of her income, and she'd spend all the rest.
pub fn draw_tight_budget() -> Scenario {
  var town = draw_town()
  town.households.truncate(1)
  town.households[0].shopping_list[0].quantity = 10_000
  town.contracts.clear()

  ana: Party = :household("Ana")
  cycle = draw(2, 52)
  spacings = List.filled_by(cycle, at => at + 1).filter(spacing => cycle % spacing == 0)
  for _ in 0..draw(1, 3) {
    wage = draw(1, 200)
    for (payer, payee, amount) in [
      (Party.outside, ana, wage),
      (ana, Party.outside, wage - draw(0, wage / 2)),
    ] {
      every_weeks = sim.one_of(spacings)
      town.contracts.push(Contract {
        name: "contract {town.contracts.size}",
        payer,
        payee,
        amount,
        paydays: Calendar { first_week: draw(1, every_weeks), every_weeks },
        adjustments: draw_calendar(),
        indexation: 100,
        trigger: 0,
      })
    }
  }

  town.households[0].savings = draw(0, 200 * cycle)
  town
}
