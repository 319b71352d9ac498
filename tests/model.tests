// A plain model of the economy, written from SPEC.md, README.md and NOTES.md. It prices in integers
// of any size, searches for each allowance, shops unit by unit, and calls none of the library's
// rules. comparison.tests runs it beside the library.

import big { Integer }
import /economy { BadWeek }
import /market { Shock }
import /rules/amounts { Percent }
import /rules/calendar { Calendar }
import /rules/contracts { Contract }
import /rules/parties { Party }
import /rules/price_index { Figure }
import /rules/shopping { Purchase }
import /scenario { Good, Household, Scenario, Shop }
import /week { ContractWeek, GoodWeek, HouseholdWeek, Week }
import ./generators { good_names }

pub fn is_date(calendar: Calendar, week: Int) -> Bool {
  var date = Int(calendar.first_week)
  while date < week { date += calendar.every_weeks }
  date == week
}

fn date_after(calendar: Calendar, week: Int) -> Int {
  var date = Int(calendar.first_week)
  while date <= week { date += calendar.every_weeks }
  date
}

fn nearest(amount: i128, divisor: i128) -> i128 { (2 * amount + divisor) / (2 * divisor) }

// README.md's limit is a trillion pesos, for any amount or total.
pub const limit = 1_000_000_000_000 * 100

fn within_limit(amount: i128) -> Int fails BadWeek {
  if amount > limit { fail :too_large }
  Int(amount)
}

// Supplies and weekly amounts are kept in parts, which are ten-thousandths of a cent.
fn in_cents(parts: i128) -> Int fails BadWeek { within_limit(nearest(parts, 10_000)) }

fn parts_within_limit(parts: i128) -> Int fails BadWeek {
  _ = in_cents(parts)
  Int(parts)
}

data Survey { week: Int, level: Int }

// Money is in cents unless its name says parts, and levels are in hundredths of a point. The lists
// from `weekly_parts` to `uncounted` have an item for each contract.
pub type Model {
  town: Scenario,
  week: Int = 0,
  pub readonly supply_parts: Map<Text, Int> = Map(),
  prices: Map<Text, Int> = Map(),
  cash: Map<Party, Int> = Map(),
  weekly_parts: List<Int>,
  levels_used: List<Int>,
  pub readonly built_up: List<Int>,
  arrears: List<Int>,
  uncounted: List<Int>,
  published: Survey = Survey { week: 0, level: 10_000 },
  at_the_printer: List<Survey> = [],
}

pub fn opening_build_up(contract: Contract) -> Int {
  contract.amount * (contract.paydays.every_weeks - contract.paydays.first_week)
}

pub fn Model.new(town: Scenario) -> Model {
  var model = Model {
    town,
    weekly_parts: town.contracts.map(contract => contract.amount * 10_000),
    levels_used: town.contracts.map(_ => 10_000),
    built_up: town.contracts.map(contract => opening_build_up(contract)),
    arrears: town.contracts.map(_ => 0),
    uncounted: town.contracts.map(_ => 0),
  }

  for good in town.shops.flat_map(shop => shop.goods) {
    model.supply_parts[good.name] = good.supply_cost * 10_000
    model.prices[good.name] = good.price
  }

  for household in town.households { model.cash[:household(household.name)] = household.savings }
  model
}

fn Model.bill_cents(self, party: Party) -> Int {
  var total = 0
  for at, contract in @town.contracts {
    if contract.payer == party { total += in_cents(@weekly_parts[at]) }
  }

  within_limit(total)
}

pub fn Model.reported_cost(self, shop: Shop, good: Good) -> Int {
  bill_cents = i128(@bill_cents(:shop(shop.name)))
  overhead = (bill_cents * good.price + shop.usual_sales - 1) / shop.usual_sales
  within_limit(overhead + in_cents(@supply_parts[good.name]))
}

fn Model.list_price(self, household: Household) -> Int {
  household.shopping_list.sum(need => need.quantity * @prices[need.good])
}

fn Model.basket(self) -> Int {
  within_limit(@town.households.sum(household => @list_price(household)))
}

fn Model.shock(edit self, shock: Shock) {
  if shock is :one_good(good, _) and not good_names.has(good) { fail BadWeek.unknown_good(good) }
  for name in good_names {
    change = match shock {
      :all_goods(change) => change.units
      :one_good(good, change) => if good == name { change.units } else { 0 }
    }

    scaled = (i128(change) + 10_000) * @supply_parts[name]
    @supply_parts[name] = parts_within_limit(nearest(scaled, 10_000))
  }
}

fn product(factors: [i128]) -> Integer {
  var total = Integer.from_int(1)
  for factor in factors { total = total.mul(Integer.from_i128(factor)) }
  total
}

fn quotient(amount: Integer, divisor: Integer, rounding: Round) -> i128 {
  amount.div_rounded(divisor, rounding)?.to_i128() else panic("it's well within 128 bits")
}

// A unit's cost with nothing rounded, in parts and times the usual sales.
fn Model.scaled_cost(self, shop: Shop, good: Good) -> i128 {
  var cost = i128(@supply_parts[good.name]) * shop.usual_sales
  for at, contract in @town.contracts {
    if contract.payer == :shop(shop.name) { cost += i128(@weekly_parts[at]) * good.price }
  }

  cost
}

fn Model.reprice(edit self, opening: Model) {
  for shop in opening.town.shops {
    if not is_date(shop.reviews, @week) { continue }
    scaled_cent = i128(shop.usual_sales) * 10_000
    for good in shop.goods {
      price = @prices[good.name]
      (scaled_now, scaled_opening) = (@scaled_cost(shop, good), opening.scaled_cost(shop, good))

      // A margin is (price - cost) / price, and this comparison of two margins is multiplied out.
      margin = product([price * scaled_cent - scaled_now, good.price * 10_000])
      least = product([good.price * scaled_cent - scaled_opening, price * shop.thin_below.units])
      if margin.compare(least) >= 0 { continue }

      // Of the two cents around the exact price, take the nearer to the one that the supplies alone
      // would give.
      exact = product([scaled_now, good.price])
      down = quotient(exact, product([scaled_opening]), :floor)
      up = quotient(exact, product([scaled_opening]), :ceiling)
      by_supplies = if good.supply_cost == 0 {
        0
      } else {
        quotient(
          product([@supply_parts[good.name], good.price]),
          product([good.supply_cost * 10_000]),
          :ceiling,
        )
      }

      @prices[good.name] = within_limit(by_supplies.clamp(down, up))
    }
  }
}

fn Model.publish(edit self, level: Int) {
  if is_date(@town.index.surveys, @week) { @at_the_printer.push(Survey { week: @week, level }) }
  if @at_the_printer.first() is some(survey) and survey.week + @town.index.delay_weeks == @week {
    @published = @at_the_printer.remove(0)
  }
}

// What an adjustment by the published figure makes of a contract, or none if its trigger holds it.
fn Model.raised_parts(self, at: Int) -> i128? {
  (contract, used) = (@town.contracts[at], @levels_used[at])
  if i128(@published.level) * 10_000 / used - 10_000 < contract.trigger.units { return none }
  caught_up = nearest(i128(@weekly_parts[at]) * @published.level, used)
  nearest((caught_up - @weekly_parts[at]) * contract.indexation.units, 10_000) + @weekly_parts[at]
}

fn Model.adjust(edit self) {
  for at, contract in copy @town.contracts {
    if not is_date(contract.adjustments, @week) { continue }
    @weekly_parts[at] = parts_within_limit(@raised_parts(at) else continue)
    @levels_used[at] = @published.level
  }
}

fn Model.build_up(edit self) {
  for at, contract in copy @town.contracts {
    @built_up[at] = within_limit(@built_up[at] + in_cents(@weekly_parts[at]))
    if is_date(contract.paydays, @week) {
      (@arrears[at], @built_up[at]) = (@arrears[at] + @built_up[at], 0)
    }
  }
}

// What the bill's payer has, after setting aside its debts on the bills above.
fn Model.spare_for(self, bill: Int) -> Int {
  payer = @town.contracts[bill].payer
  var spare = @cash[payer]
  for above in 0..bill {
    if @town.contracts[above].payer == payer { spare -= min(spare, @arrears[above]) }
  }

  spare
}

fn Model.pay(edit self) -> List<ContractWeek> {
  var paid = @weekly_parts.map(_ => 0)
  for is_households_turn in [false, true] {
    for at, contract in copy @town.contracts {
      if (contract.payer is :household(_)) != is_households_turn { continue }
      due = within_limit(@arrears[at])
      paid[at] = if is_households_turn { min(due, @spare_for(at)) } else { due }
      @arrears[at] = due - paid[at]
      if is_households_turn { @cash[contract.payer] -= paid[at] }
      if contract.payee is :household(_) { @cash[contract.payee] += paid[at] }
    }
  }

  List.filled_by(paid.size, at => {
    Contract { name, payer, payee, .. } = @town.contracts[at]
    amount = in_cents(@weekly_parts[at])
    ContractWeek {
      name,
      payer,
      payee,
      amount,
      paid: paid[at],
      unpaid: @arrears[at],
      not_yet_due: @built_up[at],
    }
  })
}

// What one party was paid, paid and still owes, over all of a week's contracts.
data PartyTotals { income: Int, bills_paid: Int, debt: Int }

fn totals_for(party: Party, contracts: [ContractWeek]) -> PartyTotals {
  var income = 0, bills_paid = 0, debt = 0
  for contract in contracts {
    if contract.payee == party { income += contract.paid }
    if contract.payer == party {
      (bills_paid, debt) = (bills_paid + contract.paid, debt + contract.unpaid)
    }
  }

  PartyTotals {
    income: within_limit(income),
    bills_paid: within_limit(bills_paid),
    debt: within_limit(debt),
  }
}

fn Model.count_income(edit self, party: Party, contracts: [ContractWeek]) -> Int {
  var total = 0
  for at, contract in copy @town.contracts {
    if contract.payee != party { continue }
    if @week < contract.paydays.first_week {
      total += contract.amount
      continue
    }

    @uncounted[at] += contracts[at].paid
    share = @uncounted[at] / (date_after(contract.paydays, @week) - @week)
    @uncounted[at] -= share
    total += share
  }

  within_limit(total)
}

// The last week that the party looks ahead to.
pub fn last_week_seen(party: Party, contracts: [Contract], week: Int) -> Int {
  var last_week = week, spacings = Set<Int>(), cycle = 1
  for contract in contracts {
    spacing = contract.paydays.every_weeks
    if spacing == 1 or (contract.payer != party and contract.payee != party) { continue }
    last_week = max(last_week, date_after(contract.paydays, week))
    _ = spacings.add(spacing)
    cycle *= spacing / cycle.gcd(spacing)
  }

  if spacings.size > 1 { week + min(cycle, 52) } else { last_week }
}

// What the party's contracts will bring in, less what they'll take, in each week that it looks at.
fn Model.look_ahead(self, party: Party) -> List<i128> {
  last_week = last_week_seen(party, @town.contracts, @week)
  var changes = List.filled(last_week - @week + 1, i128(0))
  for at, contract in @town.contracts {
    if contract.payer != party and contract.payee != party { continue }
    var built_up = i128(@built_up[at]), payday = date_after(contract.paydays, @week)
    var parts = i128(@weekly_parts[at])
    adjustment = date_after(contract.adjustments, @week)
    for week in @week + 1..=last_week {
      if week == adjustment { parts = @raised_parts(at) else parts }
      built_up += nearest(parts, 10_000)
      if week != payday { continue }
      changes[week - @week] += if contract.payee == party { built_up } else { -built_up }
      (built_up, payday) = (0, payday + contract.paydays.every_weeks)
    }
  }

  changes
}

pub fn never_runs_out(cash: Int, spending: Int, changes: [i128]) -> Bool {
  var left = i128(cash)
  for change in changes {
    left += change - spending
    if left < 0 { return false }
  }

  true
}

fn Model.allowance(self, party: Party, cash: Int) -> Int {
  changes = @look_ahead(party)
  var most = 0, stride = 1 << 47
  while stride >= 1 {
    if never_runs_out(cash, most + stride, changes) { most += stride }
    stride /= 2
  }

  most
}

fn Model.shop(edit self, household: Household, contracts: [ContractWeek]) -> HouseholdWeek {
  party: Party = :household(household.name)
  PartyTotals { income, bills_paid, debt } = totals_for(party, contracts)
  cash = within_limit(@cash[party])
  counted_income = @count_income(party, contracts)
  allowance = @allowance(party, cash - debt)

  // Start with a full cart, and put back the least important unit until the rest is affordable.
  list = household.shopping_list
  var cart = list.map(need => Int(need.quantity)), total = @list_price(household)
  while total > allowance {
    last = cart.find_last_where(count => count > 0) else panic("the cart isn't empty")
    cart[last] -= 1
    total -= @prices[list[last].good]
  }

  @cash[party] = cash - total
  cost_of_living = within_limit(@bill_cents(party) + @list_price(household))
  HouseholdWeek {
    name: household.name,
    purchasing_power: Percent.units(counted_income * 10_000 / cost_of_living),
    income,
    counted_income,
    cost_of_living,
    bills_paid,
    allowance,
    spent: total,
    savings: cash - total,
    debt,
    purchases: List.filled_by(list.size, at => Purchase {
      good: list[at].good,
      price: @prices[list[at].good],
      bought: cart[at],
      given_up: list[at].quantity - cart[at],
    }),
  }
}

// A week that's refused leaves the model partway through, so this is called on a copy.
pub fn Model.step(edit self, opening: Model, shocks: [Shock]) -> Week fails BadWeek {
  @week += 1
  for shock in shocks { @shock(shock) }
  @reprice(opening)
  level = Int(nearest(i128(@basket()) * 10_000, opening.basket()))
  @publish(level)
  @adjust()
  @build_up()
  contracts = @pay()

  // Shops' and outsiders' totals aren't reported, but they have the same limit.
  for contract in contracts {
    _ = @bill_cents(contract.payer)
    _ = totals_for(contract.payer, contracts)
    _ = totals_for(contract.payee, contracts)
  }

  Week {
    number: @week,
    published: Figure { measured_week: @published.week, level: Percent.units(@published.level) },
    actual_level: Percent.units(level),
    goods: @town.shops.flat_map(shop => shop.goods.map(good => GoodWeek {
      name: good.name,
      price: @prices[good.name],
      cost: @reported_cost(shop, good),
    })),
    contracts,
    households: opening.town.households.map(household => @shop(household, contracts)),
  }
}
