// A household's week, once the contracts have been paid.

import ./rules/allowance { Flow, allowance, are_weekly, is_allowance }
import ./rules/amounts { Cents, Percent, Price, TooLarge, max_cents, to_cents, whole }
import ./rules/shopping {
  Line, drops_last_first, drops_no_more_than_needed, full_cost, go_shopping, spent_on,
}
import ./week { HouseholdWeek }

// A household's side of the week's contracts.
pub data Finances {
  // What it began the week with.
  savings: Cents,
  income: Cents,
  counted_income: Cents,
  // The weekly amounts of its bills, whether it paid them or not.
  bills: Cents,
  bills_paid: Cents,
  debt: Cents,
} where bills_paid <= savings + income

// The household's purchases follow its priorities, and use as much of its allowance as they can.
pub spec fn shops_by_priority(week: HouseholdWeek) -> Bool {
  drops_last_first(week.purchases)
    and week.spent <= week.allowance
    and drops_no_more_than_needed(week.purchases, week.allowance - week.spent)
}

// It goes shopping only with money that it doesn't owe.
pub spec fn keeps_back_its_debts(week: HouseholdWeek) -> Bool {
  week.spent == 0 or week.savings >= week.debt
}

// Its allowance is the most that it could keep up. With only weekly contracts, that's all its cash
// that it doesn't owe.
pub spec fn makes_its_money_last(week: HouseholdWeek, flows: [Flow]) -> Bool {
  spare = week.savings + week.spent - week.debt
  is_allowance(week.allowance, spare, flows)
    and if are_weekly(flows) { week.allowance == max(spare, 0) }
}

pub spec fn has_power_of_its_income(week: HouseholdWeek) -> Bool {
  0
    <= week.counted_income * whole - week.purchasing_power.units * week.cost_of_living
    < week.cost_of_living
}

pub fn live_week(name: Str, finances: Finances, list: [Line], flows: [Flow]) -> HouseholdWeek
    fails TooLarge {
  proved require not list.is_empty()

  claim never panics
  claim fails
    == (finances.savings + finances.income - finances.bills_paid > max_cents
      or finances.bills + list.sum(line => line.quantity * line.price) > max_cents)

  claim if succeeds {
    shops_by_priority(result) and keeps_back_its_debts(result) and has_power_of_its_income(result)
  }

  claim if succeeds { makes_its_money_last(result, flows) }
  claim if succeeds {
    result.cost_of_living == finances.bills + list.sum(line => line.quantity * line.price)
  }

  claim if succeeds {
    result.purchases.size == list.size and every at, purchase in result.purchases {
      purchase.good == list[at].good and purchase.price == list[at].price
    }
  }

  claim if succeeds {
    result.name == name
      and result.income == finances.income
      and result.counted_income == finances.counted_income
      and result.bills_paid == finances.bills_paid
      and result.debt == finances.debt
      and result.spent == spent_on(result.purchases)
      and result.savings == finances.savings + result.income - result.bills_paid - result.spent
  }

  Finances { savings, income, counted_income, bills, bills_paid, debt } = finances
  cash = to_cents(savings + income - bills_paid)

  // A household can have both cash and debts, if another paid it after its own bills were due. It
  // keeps that money back for them.
  budget = allowance(cash - debt, flows)
  trip = go_shopping(list, budget)
  cost_of_living = to_cents(bills + full_cost(list))
  HouseholdWeek {
    name,
    purchasing_power: purchasing_power(counted_income, cost_of_living),
    income,
    counted_income,
    cost_of_living,
    bills_paid,
    allowance: budget,
    spent: trip.spent,
    savings: cash - trip.spent,
    debt,
    purchases: trip.purchases,
  }
}

// Rounding down means that a household that's a cent short is never shown as 100.
fn purchasing_power(income: Cents, cost_of_living: Cents) -> Percent {
  divisor = Price.of(cost_of_living) else panic("a checked scenario has no empty shopping list")
  Percent.units(income * whole / divisor)
}
