// Tests what the library promises, on generated towns. These judge it by its own reports and never
// run the model, so they can catch a mistake that the two share.

import /economy { Economy }
import /rules/amounts { Percent }
import /rules/calendar { Calendar }
import /rules/parties { Party }
import /week { Week }
import ./generators {
  draw, draw_echoing_town, draw_shocks, draw_tight_budget, draw_town, draw_town_that_opens,
}
import ./model { is_date, last_week_seen, never_runs_out, opening_build_up }

// The model rounds as the library does, so these floats say what no rounding at all would give.
test "years of small shocks and raises leave every amount within a cent of the exact one" (
  _run: u8,
) {
  set_time_limit(120s)
  var town = draw_town()

  // With no bills, a shop's costs are just its supplies.
  town.contracts.retain(contract => contract.payer is not :shop(_))
  var economy = Economy.new(town)
  var supplies = town.shops.flat_map(shop => shop.goods.map(good => F64(good.supply_cost)))
  var amounts = town.contracts.map(contract => F64(contract.amount))
  var levels_used = town.contracts.map(_ => 10_000.0)
  for _ in 0..156 {
    change = draw(-50, 100)
    week = economy.step([:all_goods(Percent.units(change))])
    for at, good in week.goods {
      supplies[at] *= 1.0 + F64(change) / 10_000.0
      expect (F64(good.cost) - supplies[at]).abs() < 1.0
    }

    level = F64(week.published.level.units)
    for at, contract in town.contracts {
      if not is_date(contract.adjustments, week.number) { continue }
      is_held_back = level * 10_000.0 < levels_used[at] * F64(10_000 + contract.trigger.units)
      share = F64(contract.indexation.units) / 10_000.0
      if not is_held_back {
        amounts[at] *= 1.0 + share * (level / levels_used[at] - 1.0)
        levels_used[at] = level
      }

      expect (F64(week.contracts[at].amount) - amounts[at]).abs() < 1.0
    }
  }
}

test "if no raise is above inflation, doubling supplies never more than doubles prices" (_run: u8) {
  set_time_limit(120s)
  var town = draw_town_that_opens(each(:cents, :pesos))
  for edit contract in town.contracts { contract.indexation = min(contract.indexation, 100) }
  var economy = Economy.new(town)
  _ = economy.step([:all_goods(100)])
  for _ in 0..156 { expect economy.step([]).actual_level <= 200 }
}

test "one rise in all supplies never takes the index more than a cent's worth past it" (_run: u8) {
  set_time_limit(120s)
  town = draw_echoing_town(each(:cents, :pesos))
  prices = town.shops.flat_map(shop => shop.goods.map(good => Int(good.price)))
  cents_worth = 10_000.ceil_div(prices.min() else panic("a town has goods"))
  rise = draw(1, 20_000)
  var economy = Economy.new(town)
  for number in 1..=156 {
    week = economy.step([:all_goods(Percent.units(if number == 1 { rise } else { 0 }))])
    expect week.actual_level.units <= 10_000 + rise + cents_worth
  }
}

test "a shop that pays no contracts passes on just the shock, to the next cent" (_run: u8) {
  var town = draw_town(each(:cents, :pesos))
  town.contracts.retain(contract => contract.payer is not :shop(_))
  for edit shop in town.shops { shop.thin_below = 100 }
  rise = draw(1, 20_000)
  var economy = Economy.new(town)
  _ = economy.step([:all_goods(Percent.units(rise))])

  // Every shop has had a review by then.
  for _ in 0..6 { _ = economy.step([]) }
  week = economy.step([])
  for at, good in town.shops.flat_map(shop => shop.goods) {
    raised = (good.price * (10_000 + rise)).ceil_div(10_000)
    expect week.goods[at].price == if good.supply_cost == 0 { good.price } else { raised }
  }
}

test "paydays never move a price, the index or a weekly amount, or change what's earned" (
  _run: u8,
) {
  var town = draw_town_that_opens(each(:cents, :pesos))
  var economy = Economy.new(town)
  openings = town.contracts.map(contract => opening_build_up(contract))
  for edit contract in town.contracts {
    contract.paydays = Calendar { first_week: 1, every_weeks: 1 }
  }

  // For each contract, this is how much more has been paid than with weekly paydays.
  var weekly = Economy.new(town), extra = town.contracts.map(_ => 0)
  for _ in 0..24 {
    shocks = draw_shocks()
    (week, plain) = (economy.step(shocks), weekly.step(shocks))
    expect Week { ..week, contracts: plain.contracts, households: plain.households } == plain
    for at, contract in week.contracts {
      same = plain.contracts[at]
      extra[at] += contract.paid - same.paid
      expect contract.amount == same.amount and same.not_yet_due == 0
      expect extra[at] + contract.unpaid + contract.not_yet_due == openings[at] + same.unpaid
    }
  }
}

// No shop pays a contract, so triggers can't move prices.
test "a trigger delays a fully indexed raise, and then loses none of it" (_run: u8) {
  var town = draw_town(each(:cents, :pesos))
  town.contracts.retain(contract => contract.payer is not :shop(_))
  for edit contract in town.contracts { contract.indexation = 100 }
  var no_clauses = copy town
  for edit contract in no_clauses.contracts { contract.trigger = 0 }

  var economy = Economy.new(town), plain = Economy.new(no_clauses)
  var amounts = town.contracts.map(contract => contract.amount)
  for _ in 0..52 {
    shocks = draw_shocks()
    (week, plain_week) = (economy.step(shocks), plain.step(shocks))
    for at, contract in week.contracts {
      expect contract.amount == amounts[at] or contract.amount == plain_week.contracts[at].amount
      amounts[at] = contract.amount
    }
  }
}

// The model works out an allowance by the library's own rule, so this asks only for what an
// allowance is there for.
test "with no surprises, a household that shopped can pay its bills until its paydays" (_run: u8) {
  var town = draw_town_that_opens(each(:cents, :pesos))

  // Another household may pay late, or too late in the week, which would be a surprise.
  town.contracts.retain(
    contract => contract.payer is not :household(_) or contract.payee is not :household(_)
  )

  var economy = Economy.new(town)
  var shopped = town.households.map(_ => false)
  for _ in 0..60 {
    for at, week in economy.step([]).households {
      party: Party = :household(week.name)
      looks_ahead = town.contracts.any(
        contract => contract.paydays.every_weeks > 1 and [contract.payer, contract.payee].has(party)
      )

      if looks_ahead and shopped[at] { expect week.debt == 0 }
      shopped[at] = week.spent > 0
    }
  }
}

// This knows nothing of how far a household looks ahead.
test "with no shock, a household that could always pay its bills never shops its way out of one" (
  _run: u8,
) {
  set_time_limit(120s)
  town = draw_tight_budget()
  weekly = town.contracts.filter(contract => contract.paydays.every_weeks == 1)
  if weekly.sum(contract => if contract.payer is :outside {
    contract.amount
  } else {
    -contract.amount
  }) < 0 {
    return
  }

  var economy = Economy.new(town), all_spent = 0, has_missed_a_bill = false
  for _ in 0..156 {
    ana = economy.step([]).households[0]
    all_spent += ana.spent

    // Even buying nothing would have left her short.
    if ana.debt > all_spent { return }
    if ana.debt > 0 { has_missed_a_bill = true }
  }

  expect not has_missed_a_bill
}

// What really fell due to the party in each week after `now`, less what fell due from it.
fn net_dues(party: Party, weeks: [Week], now: Int, last_week: Int) -> List<i128> {
  var dues: List<i128> = [0]
  for number in now + 1..=last_week {
    var net = 0
    for at, contract in weeks[number - 1].contracts {
      due = contract.paid + contract.unpaid - weeks[number - 2].contracts[at].unpaid
      if contract.payee == party { net += due }
      if contract.payer == party { net -= due }
    }

    dues.push(net)
  }

  dues
}

// There's only one survey. Until it's out, the future that a household can know of is that of a
// town with no shock. From then on it's the real one.
test "a household plans for just what will fall due if nothing more is published" (_run: u8) {
  set_time_limit(120s)
  var town = draw_town_that_opens(each(:cents, :pesos))
  town.index.surveys = Calendar { first_week: draw(1, 8), every_weeks: 1000 }
  for edit contract in town.contracts { contract.adjustments.every_weeks = draw(1, 20) }
  var economy = Economy.new(town), calm = Economy.new(town)
  var weeks = List<Week>(), calm_weeks = List<Week>()
  rise = Percent.units(draw(1, 20_000))
  for number in 1..=20 + 52 {
    weeks.push(economy.step([:all_goods(if number == 1 { rise } else { 0 })]))
    calm_weeks.push(calm.step([]))
  }

  for week in weeks[..20] {
    future = if week.published.measured_week == 0 { calm_weeks[..] } else { weeks[..] }
    for household in week.households {
      party: Party = :household(household.name)
      dues =
        net_dues(party, future, week.number, last_week_seen(party, town.contracts, week.number))
      spare = household.savings + household.spent - household.debt
      expect household.allowance == 0 or never_runs_out(spare, household.allowance, dues)
      expect not never_runs_out(spare, household.allowance + 1, dues)
    }
  }
}
