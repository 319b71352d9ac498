// Compares the library with a plain model, on generated towns. The model is written from SPEC.md
// and NOTES.md. It prices in integers of any size, searches for each allowance, shops unit by unit,
// and calls none of the library's rules.

import big { Integer }
import sim
import ./economy { BadWeek, Economy }
import ./market { Shock }
import ./rules/amounts { Percent }
import ./rules/calendar { Calendar }
import ./rules/contracts { Contract }
import ./rules/parties { Party }
import ./rules/price_index { Figure, IndexSchedule }
import ./rules/shopping { Purchase }
import ./scenario { Good, Household, Need, Scenario, Shop }
import ./week { ContractWeek, GoodWeek, HouseholdWeek, Week }

const good_names: List<Text> = ["bread", "milk", "beef", "shoes"]
const household_names: List<Text> = ["Ana", "Beto", "Carla"]
const shop_names: List<Text> = ["grocer", "market"]

fn draw(low: Int, high: Int) -> Int { low + Sim.below(high - low + 1) }

// Round figures are the ones that make ties.
fn draw_percent(most: Int) -> Percent {
  Percent.units(if draw(0, 3) < 3 { 2500 * draw(0, most / 25) } else { draw(0, 100 * most) })
}

fn draw_calendar() -> Calendar { Calendar { first_week: draw(1, 6), every_weeks: draw(1, 4) } }

// Half of all contracts are weekly, and most of the rest are paid several times in a short run.
fn draw_paydays() -> Calendar {
  every_weeks = match draw(0, 7) {
    0..=3 => 1
    7 => draw(2, 52)
    else => draw(2, 5)
  }

  Calendar { first_week: draw(1, every_weeks), every_weeks }
}

// Half of all contracts have no clause, and most of the rest have one that a short run can reach.
fn draw_trigger() -> Percent {
  match draw(0, 7) {
    0..=3 => 0
    7 => draw_percent(10_000)
    else => Percent.units(draw(1, 3000))
  }
}

// What a town's amounts are multiplied by. Small ones make rounding matter.
table Scale  | times: Int {
  cents      | 1
  pesos      | 200_000         // A good costs up to 120,000 pesos, and a wage 400,000 a week.
  near_limit | 30_000_000_000  // A few weeks' savings or debts can reach a trillion pesos.
}

// Households often run short, at any scale.
fn draw_town(scale: Scale = :cents) -> Scenario {
  times = scale.times
  var shops = shop_names.map(name => Shop {
    name,
    goods: [],
    reviews: draw_calendar(),
    thin_below: draw_percent(100),
    usual_sales: draw(400 * times, 3000 * times),
  })

  for name in good_names {
    price = draw(1, 60 * times)
    shops[draw(0, 1)].goods.push(Good { name, price, supply_cost: draw(0, price * 2 / 3) })
  }

  households = household_names.map(name => Household {
    name,
    savings: draw(0, 200 * times),
    shopping_list: List.filled_by(draw(1, 4), _ => Need {
      good: good_names[draw(0, 3)],
      quantity: draw(1, 3),
    }),
  })

  var parties: List<Party> = [:outside]
  for name in household_names { parties.push(:household(name)) }
  for name in shop_names { parties.push(:shop(name)) }
  contracts = List.filled_by(draw(0, 10), number => {
    payer = draw(0, 5)
    Contract {
      name: "contract {number}",
      payer: parties[payer],
      payee: parties[(payer + draw(1, 5)) % 6],
      amount: draw(0, 200 * times),
      paydays: draw_paydays(),
      adjustments: draw_calendar(),
      indexation: draw_percent(125),
      trigger: draw_trigger(),
    }
  })

  index = IndexSchedule { surveys: draw_calendar(), delay_weeks: draw(0, 4) }
  Scenario { households, shops, contracts, index }
}

fn draw_shocks() -> List<Shock> {
  change = Percent.units(draw(-3000, 6000))
  match draw(0, 7) {
    0 => [:all_goods(change)]
    1 => [:one_good(good_names[draw(0, 3)], change)]
    2 => [:one_good("bread", change), :all_goods(10)]
    else => []
  }
}

fn is_date(calendar: Calendar, week: Int) -> Bool {
  var date = Int(calendar.first_week)
  while date < week { date += calendar.every_weeks }
  date == week
}

fn date_after(calendar: Calendar, week: Int) -> Int {
  var date = Int(calendar.first_week)
  while date <= week { date += calendar.every_weeks }
  date
}

fn nearest(amount: i128, divisor: i128) -> i128 { (2 * amount + divisor) / (2 * divisor) }

// README.md's limit is a trillion pesos, for any amount or total.
const limit = 1_000_000_000_000 * 100

fn counted(amount: i128) -> Int fails BadWeek {
  if amount > limit { fail :too_large }
  Int(amount)
}

// Supplies and contracts are kept in ten-thousandths of a cent.
fn in_cents(parts: i128) -> Int fails BadWeek { counted(nearest(parts, 10_000)) }

fn counted_parts(parts: i128) -> Int fails BadWeek {
  _ = in_cents(parts)
  Int(parts)
}

data Survey { week: Int, level: Int }

type Model {
  town: Scenario,
  week: Int = 0,
  supply_costs: Map<Text, Int> = Map(),
  prices: Map<Text, Int> = Map(),
  cash: Map<Party, Int> = Map(),
  amounts: List<Int>,
  levels_used: List<Int>,
  built_up: List<Int>,
  arrears: List<Int>,
  uncounted: List<Int>,
  published: Survey = Survey { week: 0, level: 10_000 },
  at_the_printer: List<Survey> = [],
}

fn opening_build_up(contract: Contract) -> Int {
  contract.amount * (contract.paydays.every_weeks - contract.paydays.first_week)
}

fn Model.new(town: Scenario) -> Model {
  var model = Model {
    town,
    amounts: town.contracts.map(contract => contract.amount * 10_000),
    levels_used: town.contracts.map(_ => 10_000),
    built_up: town.contracts.map(contract => opening_build_up(contract)),
    arrears: town.contracts.map(_ => 0),
    uncounted: town.contracts.map(_ => 0),
  }

  for good in town.shops.flat_map(shop => shop.goods) {
    model.supply_costs[good.name] = good.supply_cost * 10_000
    model.prices[good.name] = good.price
  }

  for household in town.households { model.cash[:household(household.name)] = household.savings }
  model
}

fn Model.bills(self, party: Party) -> Int {
  var total = 0
  for at, contract in @town.contracts {
    if contract.payer == party { total += in_cents(@amounts[at]) }
  }

  counted(total)
}

fn Model.cost(self, shop: Shop, good: Good) -> Int {
  bills = i128(@bills(:shop(shop.name)))
  overhead = (bills * good.price + shop.usual_sales - 1) / shop.usual_sales
  counted(overhead + in_cents(@supply_costs[good.name]))
}

fn Model.list_price(self, household: Household) -> Int {
  household.shopping_list.sum(need => need.quantity * @prices[need.good])
}

fn Model.basket(self) -> Int {
  counted(@town.households.sum(household => @list_price(household)))
}

fn Model.shock(edit self, shock: Shock) {
  if shock is :one_good(good, _) and not good_names.has(good) { fail BadWeek.unknown_good(good) }
  for name in good_names {
    change = match shock {
      :all_goods(change) => change.units
      :one_good(good, change) => if good == name { change.units } else { 0 }
    }

    scaled = (i128(change) + 10_000) * @supply_costs[name]
    @supply_costs[name] = counted_parts(nearest(scaled, 10_000))
  }
}

fn product(factors: [i128]) -> Integer {
  var total = Integer.from_int(1)
  for factor in factors { total = total.mul(Integer.from_i128(factor)) }
  total
}

fn quotient(amount: Integer, divisor: Integer, rounding: Round) -> i128 {
  amount.div_rounded(divisor, rounding)?.to_i128() else panic("it's well within 128 bits")
}

// A unit's cost with nothing rounded, in ten-thousandths of a cent and times the usual sales.
fn Model.unrounded_cost(self, shop: Shop, good: Good) -> i128 {
  var cost = i128(@supply_costs[good.name]) * shop.usual_sales
  for at, contract in @town.contracts {
    if contract.payer == :shop(shop.name) { cost += i128(@amounts[at]) * good.price }
  }

  cost
}

fn Model.reprice(edit self, opening: Model) {
  for shop in opening.town.shops {
    if not is_date(shop.reviews, @week) { continue }
    cent = i128(shop.usual_sales) * 10_000
    for good in shop.goods {
      price = @prices[good.name]
      (cost, opening_cost) = (@unrounded_cost(shop, good), opening.unrounded_cost(shop, good))

      // A margin is (price - cost) / price, and this comparison of two margins is multiplied out.
      margin = product([price * cent - cost, good.price * 10_000])
      least = product([good.price * cent - opening_cost, price * shop.thin_below.units])
      if margin.compare(least) >= 0 { continue }

      // Of the two cents around the exact price, take the nearer to the one that the supplies alone
      // would give.
      exact = product([cost, good.price])
      down = quotient(exact, product([opening_cost]), :floor)
      up = quotient(exact, product([opening_cost]), :ceiling)
      by_supplies = if good.supply_cost == 0 {
        0
      } else {
        quotient(
          product([@supply_costs[good.name], good.price]),
          product([good.supply_cost * 10_000]),
          :ceiling,
        )
      }

      @prices[good.name] = counted(by_supplies.clamp(down, up))
    }
  }
}

fn Model.publish(edit self, level: Int) {
  if is_date(@town.index.surveys, @week) { @at_the_printer.push(Survey { week: @week, level }) }
  if @at_the_printer.first() is some(survey) and survey.week + @town.index.delay_weeks == @week {
    @published = @at_the_printer.remove(0)
  }
}

// What an adjustment by the published figure makes of a contract, or none if its trigger holds it.
fn Model.raised(self, at: Int) -> i128? {
  (contract, used) = (@town.contracts[at], @levels_used[at])
  if i128(@published.level) * 10_000 / used - 10_000 < contract.trigger.units { return none }
  caught_up = nearest(i128(@amounts[at]) * @published.level, used)
  nearest((caught_up - @amounts[at]) * contract.indexation.units, 10_000) + @amounts[at]
}

fn Model.adjust(edit self) {
  for at, contract in copy @town.contracts {
    if not is_date(contract.adjustments, @week) { continue }
    @amounts[at] = counted_parts(@raised(at) else continue)
    @levels_used[at] = @published.level
  }
}

fn Model.build_up(edit self) {
  for at, contract in copy @town.contracts {
    @built_up[at] = counted(@built_up[at] + in_cents(@amounts[at]))
    if is_date(contract.paydays, @week) {
      (@arrears[at], @built_up[at]) = (@arrears[at] + @built_up[at], 0)
    }
  }
}

// What the bill's payer has, after setting aside its debts on the bills above.
fn Model.spare_for(self, bill: Int) -> Int {
  payer = @town.contracts[bill].payer
  var spare = @cash[payer]
  for above in 0..bill {
    if @town.contracts[above].payer == payer { spare -= min(spare, @arrears[above]) }
  }

  spare
}

fn Model.pay(edit self) -> List<ContractWeek> {
  var paid = @amounts.map(_ => 0)
  for is_households_turn in [false, true] {
    for at, contract in copy @town.contracts {
      if (contract.payer is :household(_)) != is_households_turn { continue }
      due = counted(@arrears[at])
      paid[at] = if is_households_turn { min(due, @spare_for(at)) } else { due }
      @arrears[at] = due - paid[at]
      if is_households_turn { @cash[contract.payer] -= paid[at] }
      if contract.payee is :household(_) { @cash[contract.payee] += paid[at] }
    }
  }

  List.filled_by(paid.size, at => {
    Contract { name, payer, payee, .. } = @town.contracts[at]
    amount = in_cents(@amounts[at])
    ContractWeek {
      name,
      payer,
      payee,
      amount,
      paid: paid[at],
      unpaid: @arrears[at],
      not_yet_due: @built_up[at],
    }
  })
}

data Account { income: Int, bills_paid: Int, debt: Int }

fn account(party: Party, contracts: [ContractWeek]) -> Account {
  var income = 0, bills_paid = 0, debt = 0
  for contract in contracts {
    if contract.payee == party { income += contract.paid }
    if contract.payer == party {
      (bills_paid, debt) = (bills_paid + contract.paid, debt + contract.unpaid)
    }
  }

  Account { income: counted(income), bills_paid: counted(bills_paid), debt: counted(debt) }
}

fn Model.count_income(edit self, party: Party, contracts: [ContractWeek]) -> Int {
  var total = 0
  for at, contract in copy @town.contracts {
    if contract.payee != party { continue }
    if @week < contract.paydays.first_week {
      total += contract.amount
      continue
    }

    @uncounted[at] += contracts[at].paid
    share = @uncounted[at] / (date_after(contract.paydays, @week) - @week)
    @uncounted[at] -= share
    total += share
  }

  counted(total)
}

// The last week that the party looks ahead to.
fn last_week_seen(party: Party, contracts: [Contract], week: Int) -> Int {
  var last_week = week, spacings = Set<Int>(), cycle = 1
  for contract in contracts {
    spacing = contract.paydays.every_weeks
    if spacing == 1 or (contract.payer != party and contract.payee != party) { continue }
    last_week = max(last_week, date_after(contract.paydays, week))
    _ = spacings.add(spacing)
    cycle *= spacing / cycle.gcd(spacing)
  }

  if spacings.size > 1 { week + min(cycle, 52) } else { last_week }
}

// What the party's contracts will bring in, less what they'll take, in each week that it looks at.
fn Model.look_ahead(self, party: Party) -> List<i128> {
  last_week = last_week_seen(party, @town.contracts, @week)
  var changes = List.filled(last_week - @week + 1, i128(0))
  for at, contract in @town.contracts {
    if contract.payer != party and contract.payee != party { continue }
    var built_up = i128(@built_up[at]), payday = date_after(contract.paydays, @week)
    var amount = i128(@amounts[at])
    adjustment = date_after(contract.adjustments, @week)
    for week in @week + 1..=last_week {
      if week == adjustment { amount = @raised(at) else amount }
      built_up += nearest(amount, 10_000)
      if week != payday { continue }
      changes[week - @week] += if contract.payee == party { built_up } else { -built_up }
      (built_up, payday) = (0, payday + contract.paydays.every_weeks)
    }
  }

  changes
}

fn never_runs_out(cash: Int, spending: Int, changes: [i128]) -> Bool {
  var left = i128(cash)
  for change in changes {
    left += change - spending
    if left < 0 { return false }
  }

  true
}

fn Model.allowance(self, party: Party, cash: Int) -> Int {
  changes = @look_ahead(party)
  var most = 0, stride = 1 << 47
  while stride >= 1 {
    if never_runs_out(cash, most + stride, changes) { most += stride }
    stride /= 2
  }

  most
}

fn Model.shop(edit self, household: Household, contracts: [ContractWeek]) -> HouseholdWeek {
  party: Party = :household(household.name)
  Account { income, bills_paid, debt } = account(party, contracts)
  cash = counted(@cash[party])
  counted_income = @count_income(party, contracts)
  allowance = @allowance(party, cash - debt)

  // Start with a full cart, and put back the least important unit until the rest is affordable.
  list = household.shopping_list
  var cart = list.map(need => Int(need.quantity)), total = @list_price(household)
  while total > allowance {
    last = cart.find_last_where(count => count > 0) else panic("the cart isn't empty")
    cart[last] -= 1
    total -= @prices[list[last].good]
  }

  @cash[party] = cash - total
  cost_of_living = counted(@bills(party) + @list_price(household))
  HouseholdWeek {
    name: household.name,
    purchasing_power: Percent.units(counted_income * 10_000 / cost_of_living),
    income,
    counted_income,
    cost_of_living,
    bills_paid,
    allowance,
    spent: total,
    savings: cash - total,
    debt,
    purchases: List.filled_by(list.size, at => Purchase {
      good: list[at].good,
      price: @prices[list[at].good],
      bought: cart[at],
      given_up: list[at].quantity - cart[at],
    }),
  }
}

// A week that's refused leaves the model partway through, so this is called on a copy.
fn Model.step(edit self, opening: Model, shocks: [Shock]) -> Week fails BadWeek {
  @week += 1
  for shock in shocks { @shock(shock) }
  @reprice(opening)
  level = Int(nearest(i128(@basket()) * 10_000, opening.basket()))
  @publish(level)
  @adjust()
  @build_up()
  contracts = @pay()

  // Shops' and outsiders' totals aren't reported, but they have the same limit.
  for contract in contracts {
    _ = @bills(contract.payer)
    _ = account(contract.payer, contracts)
    _ = account(contract.payee, contracts)
  }

  Week {
    number: @week,
    published: Figure { measured_week: @published.week, level: Percent.units(@published.level) },
    actual_level: Percent.units(level),
    goods: @town.shops.flat_map(shop => shop.goods.map(good => GoodWeek {
      name: good.name,
      price: @prices[good.name],
      cost: @cost(shop, good),
    })),
    contracts,
    households: opening.town.households.map(household => @shop(household, contracts)),
  }
}

// The library and the model, running the same town side by side.
type Trial { economy: Economy, model: Model, opening: Model }

// Returns none if the model expects the town to be refused, and it is.
fn Trial.open(town: Scenario) -> Trial? {
  opening = Model.new(town)
  if town.shops.any(shop => shop.goods.any(good => opening.cost(shop, good) > good.price)) {
    expect Economy.new(town) fails :priced_below_cost(_, _)
    return none
  }

  if opening.built_up.any(amount => amount > limit) {
    expect Economy.new(town) fails :too_large
    return none
  }

  Trial { economy: Economy.new(town), model: opening, opening }
}

// Expects both to give the same week, or the same refusal. Returns the refusal, if there was one.
fn Trial.step(edit self, shocks: [Shock]) -> BadWeek? {
  var next = copy @model
  expected = next.step(@opening, shocks) catch refusal {
    before = copy @economy
    expect @economy.step(shocks) fails refusal
    expect @economy == before
    return refusal
  }

  expect @economy.step(shocks) == expected
  @model = next
  none
}

test "every week of a generated town agrees with the model" (_run: u8) {
  var trial = Trial.open(draw_town(each(:cents, :pesos))) else return
  for _ in 0..24 { expect trial.step(draw_shocks()) is none }
}

test "a town goes on after a refused week as if it had never been tried" (_run: u8) {
  var trial = Trial.open(draw_town(each(:cents, :pesos))) else return
  for _ in 0..12 {
    expect trial.step(draw_shocks()) is none
    expect trial.step(draw_shocks() + [:one_good("soy", 10)]) == :unknown_good("soy")

    // Two of these take even a fraction of a cent past the limit.
    huge: Shock = :all_goods(90_000_000_000_000_000)
    has_supplies = trial.model.supply_costs.any((_, cost) => cost > 0)
    refusal = trial.step([huge, huge])
    expect (refusal == :too_large) == has_supplies
  }
}

// Supplies rise by 30% to 90% a year, and nothing passes the limit.
test "ten years of inflation in real pesos agree with the model" (_run: u8) {
  set_time_limit(120s)
  var town = draw_town(:pesos)

  // Above 100%, raises would feed on themselves until the limit, as the next test has them do.
  for edit contract in town.contracts { contract.indexation = min(contract.indexation, 100) }
  var trial = Trial.open(town) else return
  crawl = Percent.units(draw(50, 125))
  for _ in 0..520 { expect trial.step([:all_goods(crawl)]) is none }
}

test "a hyperinflation is refused in just the week that passes the limit" (_run: u8) {
  set_time_limit(120s)
  var town = draw_town(each(Scale.all))
  for edit contract in town.contracts {
    if draw(0, 9) == 9 { contract.indexation = draw_percent(10_000) }
  }

  var trial = Trial.open(town) else return
  if trial.model.supply_costs.all((_, cost) => cost == 0) { return }

  // At 50% a week, even a cent passes the limit within 80 weeks.
  spiral: Shock = :all_goods(Percent.units(draw(5000, 9000)))
  var weeks = 0
  while trial.step([spiral]) is none { weeks += 1 }
  expect weeks < 80

  // Milder weeks may still fit, and the model says which.
  for _ in 0..12 { _ = trial.step(draw_shocks()) }
}

// The model rounds as the library does, so these floats say what no rounding at all would give.
test "years of small shocks and raises leave every amount within a cent of the exact one" (
  _run: u8,
) {
  set_time_limit(120s)
  var town = draw_town()

  // With no bills, a shop's costs are just its supplies.
  town.contracts.retain(contract => contract.payer is not :shop(_))
  var economy = Economy.new(town)
  var supplies = town.shops.flat_map(shop => shop.goods.map(good => F64(good.supply_cost)))
  var amounts = town.contracts.map(contract => F64(contract.amount))
  var levels_used = town.contracts.map(_ => 10_000.0)
  for _ in 0..156 {
    change = draw(-50, 100)
    week = economy.step([:all_goods(Percent.units(change))])
    for at, good in week.goods {
      supplies[at] *= 1.0 + F64(change) / 10_000.0
      expect (F64(good.cost) - supplies[at]).abs() < 1.0
    }

    level = F64(week.published.level.units)
    for at, contract in town.contracts {
      if not is_date(contract.adjustments, week.number) { continue }
      is_held_back = level * 10_000.0 < levels_used[at] * F64(10_000 + contract.trigger.units)
      share = F64(contract.indexation.units) / 10_000.0
      if not is_held_back {
        amounts[at] *= 1.0 + share * (level / levels_used[at] - 1.0)
        levels_used[at] = level
      }

      expect (F64(week.contracts[at].amount) - amounts[at]).abs() < 1.0
    }
  }
}

test "if no raise is above inflation, doubling supplies never more than doubles prices" (_run: u8) {
  set_time_limit(120s)
  var town = draw_town(each(:cents, :pesos))
  for edit contract in town.contracts { contract.indexation = min(contract.indexation, 100) }
  var trial = Trial.open(town) else return
  _ = trial.economy.step([:all_goods(100)])
  for _ in 0..156 { expect trial.economy.step([]).actual_level <= 200 }
}

// Wages and rent are nearly all of the costs, and the shops pass on every rise, so whatever
// rounding adds to a price comes back to it. No raise is above inflation.
fn draw_echoing_town(scale: Scale) -> Scenario {
  var town = draw_town(scale)
  wage_size = sim.one_of([1, 10, 1000]) * scale.times
  for edit contract in town.contracts {
    if contract.payer is :shop(_) { contract.amount = draw(1, 3 * wage_size) }
    contract.indexation = if draw(0, 3) < 3 { 100 } else { draw_percent(100) }
    if draw(0, 3) < 3 { contract.trigger = 0 }
  }

  for edit shop in town.shops {
    bills = town.contracts.filter(bill => bill.payer == :shop(shop.name)).sum(bill => bill.amount)
    shop.usual_sales = max(bills + bills / 10 + draw(0, 1), 1)
    if draw(0, 3) < 3 { shop.thin_below = 100 }
    for edit good in shop.goods {
      good.supply_cost = draw(0, good.price * (shop.usual_sales - bills) / shop.usual_sales)
    }
  }

  town
}

test "one rise in all supplies never takes the index more than a cent's worth past it" (_run: u8) {
  set_time_limit(120s)
  town = draw_echoing_town(each(:cents, :pesos))
  prices = town.shops.flat_map(shop => shop.goods.map(good => Int(good.price)))
  cents_worth = 10_000.ceil_div(prices.min() else panic("a town has goods"))
  rise = draw(1, 20_000)
  var economy = Economy.new(town)
  for number in 1..=156 {
    week = economy.step([:all_goods(Percent.units(if number == 1 { rise } else { 0 }))])
    expect week.actual_level.units <= 10_000 + rise + cents_worth
  }
}

test "a shop that pays no contracts passes on just the shock, to the next cent" (_run: u8) {
  var town = draw_town(each(:cents, :pesos))
  town.contracts.retain(contract => contract.payer is not :shop(_))
  for edit shop in town.shops { shop.thin_below = 100 }
  rise = draw(1, 20_000)
  var economy = Economy.new(town)
  _ = economy.step([:all_goods(Percent.units(rise))])

  // Every shop has had a review by then.
  for _ in 0..6 { _ = economy.step([]) }
  week = economy.step([])
  for at, good in town.shops.flat_map(shop => shop.goods) {
    raised = (good.price * (10_000 + rise)).ceil_div(10_000)
    expect week.goods[at].price == if good.supply_cost == 0 { good.price } else { raised }
  }
}

test "savings and debts near the limit agree with the model, and so do their refusals" (_run: u8) {
  var trial = Trial.open(draw_town(:near_limit)) else return
  for _ in 0..52 { _ = trial.step(draw_shocks()) }
}

test "paydays never move a price, the index or a weekly amount, or change what's earned" (
  _run: u8,
) {
  var town = draw_town(each(:cents, :pesos))
  var trial = Trial.open(town) else return
  openings = town.contracts.map(contract => opening_build_up(contract))
  for edit contract in town.contracts {
    contract.paydays = Calendar { first_week: 1, every_weeks: 1 }
  }

  // For each contract, this is how much more has been paid than with weekly paydays.
  var weekly = Economy.new(town), extra = town.contracts.map(_ => 0)
  for _ in 0..24 {
    shocks = draw_shocks()
    (week, plain) = (trial.economy.step(shocks), weekly.step(shocks))
    expect Week { ..week, contracts: plain.contracts, households: plain.households } == plain
    for at, contract in week.contracts {
      same = plain.contracts[at]
      extra[at] += contract.paid - same.paid
      expect contract.amount == same.amount and same.not_yet_due == 0
      expect extra[at] + contract.unpaid + contract.not_yet_due == openings[at] + same.unpaid
    }
  }
}

// This looks only at the reports. No shop pays a contract, so triggers can't move prices.
test "a trigger delays a fully indexed raise, and then loses none of it" (_run: u8) {
  var town = draw_town(each(:cents, :pesos))
  town.contracts.retain(contract => contract.payer is not :shop(_))
  for edit contract in town.contracts { contract.indexation = 100 }
  var no_clauses = copy town
  for edit contract in no_clauses.contracts { contract.trigger = 0 }

  var economy = Economy.new(town), plain = Economy.new(no_clauses)
  var amounts = town.contracts.map(contract => contract.amount)
  for _ in 0..52 {
    shocks = draw_shocks()
    (week, plain_week) = (economy.step(shocks), plain.step(shocks))
    for at, contract in week.contracts {
      expect contract.amount == amounts[at] or contract.amount == plain_week.contracts[at].amount
      amounts[at] = contract.amount
    }
  }
}

// The model shares the ticket's formula, so this asks only for what the allowance is there for.
test "with no surprises, a household that shopped can pay its bills until its paydays" (_run: u8) {
  var town = draw_town(each(:cents, :pesos))

  // Another household may pay late, or too late in the week, which would be a surprise.
  town.contracts.retain(
    contract => contract.payer is not :household(_) or contract.payee is not :household(_)
  )

  var trial = Trial.open(town) else return
  var shopped = town.households.map(_ => false)
  for _ in 0..60 {
    for at, week in trial.economy.step([]).households {
      party: Party = :household(week.name)
      looks_ahead = town.contracts.any(
        contract => contract.paydays.every_weeks > 1 and [contract.payer, contract.payee].has(party)
      )

      if looks_ahead and shopped[at] { expect week.debt == 0 }
      shopped[at] = week.spent > 0
    }
  }
}

// Ana has a few contracts with outsiders, whose paydays repeat within 52 weeks. Her bills
// take most of her income, and she'd spend all the rest.
fn draw_tight_budget() -> Scenario {
  var town = draw_town()
  town.households.truncate(1)
  town.households[0].shopping_list[0].quantity = 10_000
  town.contracts.clear()

  ana: Party = :household("Ana")
  cycle = draw(2, 52)
  spacings = List.filled_by(cycle, at => at + 1).filter(spacing => cycle % spacing == 0)
  for _ in 0..draw(1, 3) {
    wage = draw(1, 200)
    for (payer, payee, amount) in [
      (Party.outside, ana, wage),
      (ana, Party.outside, wage - draw(0, wage / 2)),
    ] {
      every_weeks = sim.one_of(spacings)
      town.contracts.push(Contract {
        name: "contract {town.contracts.size}",
        payer,
        payee,
        amount,
        paydays: Calendar { first_week: draw(1, every_weeks), every_weeks },
        adjustments: draw_calendar(),
        indexation: 100,
        trigger: 0,
      })
    }
  }

  town.households[0].savings = draw(0, 200 * cycle)
  town
}

// This looks only at the reports, and knows nothing of how far a household looks ahead.
test "with no shock, a household that could always pay its bills never shops its way out of one" (
  _run: u8,
) {
  set_time_limit(120s)
  town = draw_tight_budget()
  weekly = town.contracts.filter(contract => contract.paydays.every_weeks == 1)
  if weekly.sum(contract => if contract.payer is :outside {
    contract.amount
  } else {
    -contract.amount
  }) < 0 {
    return
  }

  var economy = Economy.new(town), all_spent = 0, has_missed_a_bill = false
  for _ in 0..156 {
    ana = economy.step([]).households[0]
    all_spent += ana.spent

    // Even buying nothing would have left her short.
    if ana.debt > all_spent { return }
    if ana.debt > 0 { has_missed_a_bill = true }
  }

  expect not has_missed_a_bill
}

// What really fell due to the party in each week after `now`, less what fell due from it.
fn net_dues(party: Party, weeks: [Week], now: Int, last_week: Int) -> List<i128> {
  var dues: List<i128> = [0]
  for number in now + 1..=last_week {
    var net = 0
    for at, contract in weeks[number - 1].contracts {
      due = contract.paid + contract.unpaid - weeks[number - 2].contracts[at].unpaid
      if contract.payee == party { net += due }
      if contract.payer == party { net -= due }
    }

    dues.push(net)
  }

  dues
}

// There's only one survey. Until it's out, the future that a household can know of is that of a
// town with no shock. From then on it's the real one. The dues come from the reports, and not the
// model.
test "a household plans for just what will fall due if nothing more is published" (_run: u8) {
  set_time_limit(120s)
  var town = draw_town(each(:cents, :pesos))
  town.index.surveys = Calendar { first_week: draw(1, 8), every_weeks: 1000 }
  for edit contract in town.contracts { contract.adjustments.every_weeks = draw(1, 20) }
  var trial = Trial.open(town) else return
  var calm = Economy.new(town), weeks = List<Week>(), calm_weeks = List<Week>()
  rise = Percent.units(draw(1, 20_000))
  for number in 1..=20 + 52 {
    weeks.push(trial.economy.step([:all_goods(if number == 1 { rise } else { 0 })]))
    calm_weeks.push(calm.step([]))
  }

  for week in weeks[..20] {
    future = if week.published.measured_week == 0 { calm_weeks[..] } else { weeks[..] }
    for household in week.households {
      party: Party = :household(household.name)
      dues =
        net_dues(party, future, week.number, last_week_seen(party, town.contracts, week.number))
      spare = household.savings + household.spent - household.debt
      expect household.allowance == 0 or never_runs_out(spare, household.allowance, dues)
      expect not never_runs_out(spare, household.allowance + 1, dues)
    }
  }
}
