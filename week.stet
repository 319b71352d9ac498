// What a step returns.

import ./rules/amounts { Cents, Percent, Price }
import ./rules/parties { Party }
import ./rules/price_index { Figure, Level }
import ./rules/shopping { Purchase }

// The report of one week. Its lists are in the scenario's order, and all money is in whole cents.
pub data Week {
  // The first step returns week 1.
  number: Size,
  // The newest figure of the price index that has been published.
  published: Figure,
  // Where prices really are this week, as a percentage of the opening. No contract can use this
  // until it's published.
  actual_level: Level,
  // Every good, shop by shop.
  goods: List<GoodWeek>,
  contracts: List<ContractWeek>,
  households: List<HouseholdWeek>,
}

// One good in one week.
pub data GoodWeek {
  name: Text,
  // What one unit sells for, in cents, after any review this week.
  price: Price,
  // What one unit costs the shop, in cents, after this week's adjustments to its wages and rent.
  cost: Cents,
}

// One contract in one week. Its amounts are in cents.
pub data ContractWeek {
  name: Text,
  payer: Party,
  payee: Party,
  // The weekly amount, after any adjustment this week.
  amount: Cents,
  // What changed hands. Between paydays, that's nothing unless the payer was catching up.
  paid: Cents,
  // What has fallen due and is still owed, from this week and earlier ones.
  unpaid: Cents,
  // What has built up for the next payday, this week included. It isn't debt.
  not_yet_due: Cents,
}

// One household in one week. Its amounts are in cents.
pub data HouseholdWeek {
  name: Text,
  // `counted_income` as a percentage of `cost_of_living`, rounded down. Below 100, that income
  // doesn't cover the week.
  purchasing_power: Percent,
  // What its contracts paid it this week.
  income: Cents,
  // This week's share of what it has been paid, with each payment spread over the weeks before
  // that contract's next payday. Until its first payday, a contract counts its opening amount.
  counted_income: Cents,
  // The weekly amounts of its bills, and the price of its whole shopping list.
  cost_of_living: Cents,
  // What it paid on its contracts.
  bills_paid: Cents,
  // The most that it would spend this week, so that its money lasts as far as it looks ahead.
  allowance: Cents,
  // What it paid in the shops.
  spent: Cents,
  // What it has at the end of the week.
  savings: Cents,
  // What it still owes on its contracts.
  debt: Cents,
  // What it bought and gave up of each line of its shopping list.
  purchases: List<Purchase>,
}
