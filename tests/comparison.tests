// Compares the library with the plain model, week by week, on generated towns.

import /economy { BadWeek, Economy }
import /market { Shock }
import /rules/amounts { Percent }
import /scenario { Scenario }
import ./generators { Scale, draw, draw_percent, draw_shocks, draw_town }
import ./model { Model, limit }

// The library and the model, running the same town side by side.
type Trial { economy: Economy, model: Model, opening: Model }

// Returns none if the model expects the town to be refused, and it is.
fn Trial.open(town: Scenario) -> Trial? {
  opening = Model.new(town)
  if town.shops.any(
    shop => shop.goods.any(good => opening.reported_cost(shop, good) > good.price)
  ) {
    expect Economy.new(town) fails :priced_below_cost(_, _)
    return none
  }

  if opening.built_up.any(amount => amount > limit) {
    expect Economy.new(town) fails :too_large
    return none
  }

  Trial { economy: Economy.new(town), model: opening, opening }
}

// Expects both to give the same week, or the same refusal. Returns the refusal, if there was one.
fn Trial.step(edit self, shocks: [Shock]) -> BadWeek? {
  var next = copy @model
  expected = next.step(@opening, shocks) catch refusal {
    before = copy @economy
    expect @economy.step(shocks) fails refusal
    expect @economy == before
    return refusal
  }

  expect @economy.step(shocks) == expected
  @model = next
  none
}

test "every week of a generated town agrees with the model" (_run: u8) {
  var trial = Trial.open(draw_town(each(:cents, :pesos))) else return
  for _ in 0..24 { expect trial.step(draw_shocks()) is none }
}

test "a town goes on after a refused week as if it had never been tried" (_run: u8) {
  var trial = Trial.open(draw_town(each(:cents, :pesos))) else return
  for _ in 0..12 {
    expect trial.step(draw_shocks()) is none
    expect trial.step(draw_shocks() + [:one_good("soy", 10)]) == :unknown_good("soy")

    // Two of these take even a fraction of a cent past the limit.
    huge: Shock = :all_goods(90_000_000_000_000_000)
    has_supplies = trial.model.supply_parts.any((_, parts) => parts > 0)
    refusal = trial.step([huge, huge])
    expect (refusal == :too_large) == has_supplies
  }
}

// Supplies rise by 30% to 90% a year, and nothing passes the limit.
test "ten years of inflation in real pesos agree with the model" (_run: u8) {
  set_time_limit(120s)
  var town = draw_town(:pesos)

  // Above 100%, raises would feed on themselves until the limit, as the next test has them do.
  for edit contract in town.contracts { contract.indexation = min(contract.indexation, 100) }
  var trial = Trial.open(town) else return
  crawl = Percent.units(draw(50, 125))
  for _ in 0..520 { expect trial.step([:all_goods(crawl)]) is none }
}

test "a hyperinflation is refused in just the week that passes the limit" (_run: u8) {
  set_time_limit(120s)
  var town = draw_town(each(Scale.all))
  for edit contract in town.contracts {
    if draw(0, 9) == 9 { contract.indexation = draw_percent(10_000) }
  }

  var trial = Trial.open(town) else return
  if trial.model.supply_parts.all((_, parts) => parts == 0) { return }

  // At 50% a week, even a cent passes the limit within 80 weeks.
  spiral: Shock = :all_goods(Percent.units(draw(5000, 9000)))
  var weeks = 0
  while trial.step([spiral]) is none { weeks += 1 }
  expect weeks < 80

  // Milder weeks may still fit, and the model says which.
  for _ in 0..12 { _ = trial.step(draw_shocks()) }
}

test "savings and debts near the limit agree with the model, and so do their refusals" (_run: u8) {
  var trial = Trial.open(draw_town(:near_limit)) else return
  for _ in 0..52 { _ = trial.step(draw_shocks()) }
}
