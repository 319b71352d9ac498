// Compares the library with a plain model, on generated towns. The model is written from SPEC.md
// and NOTES.md. It counts cent by cent and unit by unit, and calls none of the library's rules.

import sim
import ./economy { Economy }
import ./market { Shock }
import ./rules/amounts { Percent }
import ./rules/calendar { Calendar }
import ./rules/contracts { Contract }
import ./rules/parties { Party }
import ./rules/price_index { IndexSchedule }
import ./scenario { Good, Household, Need, Scenario, Shop }
import ./week { Week }

const good_names: List<Text> = ["bread", "milk", "beef", "shoes"]
const household_names: List<Text> = ["Ana", "Beto", "Carla"]
const shop_names: List<Text> = ["grocer", "market"]

fn draw(low: Int, high: Int) -> Int { low + Sim.below(high - low + 1) }

fn draw_calendar() -> Calendar { Calendar { first_week: draw(1, 6), every_weeks: draw(1, 4) } }

// Amounts are small, so that rounding matters and households often run short.
fn draw_town() -> Scenario {
  var shops = shop_names.map(name => Shop {
    name,
    goods: [],
    reviews: draw_calendar(),
    thin_below: Percent.units(2500 * draw(0, 4)),
    usual_sales: draw(400, 3000),
  })

  for name in good_names {
    price = draw(1, 60)
    shops[draw(0, 1)].goods.push(Good { name, price, supply_cost: draw(0, price * 2 / 3) })
  }

  households = household_names.map(name => Household {
    name,
    savings: draw(0, 200),
    shopping_list: List.filled_by(draw(1, 4), _ => Need {
      good: good_names[draw(0, 3)],
      quantity: draw(1, 3),
    }),
  })

  var parties: List<Party> = [:outside]
  for name in household_names { parties.push(:household(name)) }
  for name in shop_names { parties.push(:shop(name)) }
  contracts = List.filled_by(draw(0, 10), number => {
    payer = draw(0, 5)
    Contract {
      name: "contract {number}",
      payer: parties[payer],
      payee: parties[(payer + draw(1, 5)) % 6],
      amount: draw(0, 200),
      adjustments: draw_calendar(),
      indexation: Percent.units(2500 * draw(0, 5)),
    }
  })

  index = IndexSchedule { surveys: draw_calendar(), delay_weeks: draw(0, 4) }
  Scenario { households, shops, contracts, index }
}

fn draw_shocks() -> List<Shock> {
  change = Percent.units(draw(-3000, 6000))
  match draw(0, 7) {
    0 => [:all_goods(change)]
    1 => [:one_good(good_names[draw(0, 3)], change)]
    2 => [:one_good("bread", change), :all_goods(10)]
    else => []
  }
}

fn is_date(calendar: Calendar, week: Int) -> Bool {
  var date = Int(calendar.first_week)
  while date < week { date += calendar.every_weeks }
  date == week
}

fn nearest(amount: Int, divisor: Int) -> Int { (2 * amount + divisor) / (2 * divisor) }

data Survey { week: Int, level: Int }

type Model {
  town: Scenario,
  week: Int = 0,
  supply_costs: Map<Text, Int> = Map(),
  prices: Map<Text, Int> = Map(),
  cash: Map<Party, Int> = Map(),
  amounts: List<Int>,
  levels_used: List<Int>,
  arrears: List<Int>,
  published: Survey = Survey { week: 0, level: 10_000 },
  at_the_printer: List<Survey> = [],
}

fn Model.new(town: Scenario) -> Model {
  var model = Model {
    town,
    amounts: town.contracts.map(contract => Int(contract.amount)),
    levels_used: town.contracts.map(_ => 10_000),
    arrears: town.contracts.map(_ => 0),
  }

  for good in town.shops.flat_map(shop => shop.goods) {
    model.supply_costs[good.name] = good.supply_cost
    model.prices[good.name] = good.price
  }

  for household in town.households { model.cash[:household(household.name)] = household.savings }
  model
}

fn Model.bills(self, party: Party) -> Int {
  var total = 0
  for at, contract in @town.contracts {
    if contract.payer == party { total += @amounts[at] }
  }

  total
}

fn Model.cost(self, shop: Shop, good: Good) -> Int {
  overhead = (@bills(:shop(shop.name)) * good.price).ceil_div(shop.usual_sales)
  @supply_costs[good.name] + overhead
}

fn Model.list_price(self, household: Household) -> Int {
  household.shopping_list.sum(need => need.quantity * @prices[need.good])
}

fn Model.basket(self) -> Int { @town.households.sum(household => @list_price(household)) }

fn Model.shock(edit self, shock: Shock) {
  for name in good_names {
    change = match shock {
      :all_goods(change) => change.units
      :one_good(good, change) => if good == name { change.units } else { 0 }
    }

    @supply_costs[name] = nearest(@supply_costs[name] * (10_000 + change), 10_000)
  }
}

fn Model.reprice(edit self, opening: Model) {
  for shop in opening.town.shops {
    if not is_date(shop.reviews, @week) { continue }
    for good in shop.goods {
      cost = @cost(shop, good)
      opening_margin = good.price - opening.cost(shop, good)

      // A margin is (price - cost) / price, and these comparisons of two margins are multiplied
      // out.
      var price = @prices[good.name]
      if (price - cost) * good.price * 10_000 >= opening_margin * price * shop.thin_below.units {
        continue
      }

      while (price - cost) * good.price < opening_margin * price { price += 1 }
      @prices[good.name] = price
    }
  }
}

fn Model.publish(edit self, level: Int) {
  if is_date(@town.index.surveys, @week) { @at_the_printer.push(Survey { week: @week, level }) }
  if @at_the_printer.first() is some(survey) and survey.week + @town.index.delay_weeks == @week {
    @published = @at_the_printer.remove(0)
  }
}

fn Model.adjust(edit self) {
  for at, contract in copy @town.contracts {
    if not is_date(contract.adjustments, @week) { continue }
    used = @levels_used[at]
    raise = @amounts[at] * (@published.level - used) * contract.indexation.units
    @amounts[at] += nearest(raise, used * 10_000)
    @levels_used[at] = @published.level
  }
}

// Returns what was paid on each contract.
fn Model.pay(edit self) -> List<Int> {
  var paid = @amounts.map(_ => 0)
  for is_households_turn in [false, true] {
    for at, contract in copy @town.contracts {
      if (contract.payer is :household(_)) != is_households_turn { continue }
      due = @amounts[at] + @arrears[at]
      paid[at] = if is_households_turn { min(due, @cash[contract.payer]) } else { due }
      @arrears[at] = due - paid[at]
      @cash.get_or_insert(contract.payer, 0) -= paid[at]
      @cash.get_or_insert(contract.payee, 0) += paid[at]
    }
  }

  paid
}

fn Model.expect_shopping(edit self, position: Size, paid: [Int], week: Week) {
  household = copy @town.households[position]
  party: Party = :household(household.name)
  var income = 0, bills_paid = 0, debt = 0
  for at, contract in @town.contracts {
    if contract.payee == party { income += paid[at] }
    if contract.payer == party {
      (bills_paid, debt) = (bills_paid + paid[at], debt + @arrears[at])
    }
  }

  // Start with a full cart, and put back the least important unit until the rest is affordable.
  list = household.shopping_list
  var cart = list.map(need => Int(need.quantity)), total = @list_price(household)
  while total > 0 and total > @cash[party] - debt {
    last = cart.find_last_where(count => count > 0) else panic("the cart isn't empty")
    cart[last] -= 1
    total -= @prices[list[last].good]
  }

  @cash[party] -= total
  cost_of_living = @bills(party) + @list_price(household)
  seen = week.households[position]
  expect seen.name == household.name and seen.purchases.size == list.size
  for at, purchase in seen.purchases {
    expect purchase.good == list[at].good and purchase.price == @prices[purchase.good]
    expect purchase.bought == cart[at] and purchase.given_up == list[at].quantity - cart[at]
  }

  expect seen.income == income and seen.bills_paid == bills_paid and seen.debt == debt
  expect seen.spent == total and seen.savings == @cash[party]
  expect seen.cost_of_living == cost_of_living
  expect seen.purchasing_power.units == income * 10_000 / cost_of_living
}

fn Model.expect_week(edit self, opening: Model, shocks: [Shock], week: Week) {
  @week += 1
  for shock in shocks { @shock(shock) }
  @reprice(opening)
  level = nearest(@basket() * 10_000, opening.basket())
  @publish(level)
  @adjust()
  paid = @pay()

  expect week.number == @week and week.actual_level.units == level
  expect week.published.measured_week == @published.week
  expect week.published.level.units == @published.level
  expect week.goods.map(good => (good.name, Int(good.price), Int(good.cost)))
    == @town.shops.flat_map(shop => {
      shop.goods.map(good => (good.name, @prices[good.name], @cost(shop, good)))
    })

  expect week.contracts.map(each => (each.name, each.payer, each.payee))
    == @town.contracts.map(each => (each.name, each.payer, each.payee))
  expect week.contracts.map(contract => Int(contract.amount)) == @amounts
  expect week.contracts.map(contract => Int(contract.paid)) == paid
  expect week.contracts.map(contract => Int(contract.unpaid)) == @arrears
  expect week.households.size == @town.households.size
  for position in 0..week.households.size { @expect_shopping(position, paid, week) }
}

test "every week of a generated town agrees with the model" (_run: u8) {
  town = draw_town()
  opening = Model.new(town)
  if town.shops.any(shop => shop.goods.any(good => opening.cost(shop, good) > good.price)) {
    expect Economy.new(town) fails :priced_below_cost(_, _)
    return
  }

  var economy = Economy.new(town), model = copy opening
  for _ in 0..24 {
    shocks = draw_shocks()
    model.expect_week(opening, shocks, economy.step(shocks))
  }
}
