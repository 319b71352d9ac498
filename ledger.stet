// Keeps the savings, debts and money not yet due that carry over from week to week.

import ./household {
  Finances, has_power_of_its_income, keeps_back_its_debts, live_week, makes_its_money_last,
  shops_by_priority,
}
import ./market { Market }
import ./rules/accounts { Account, accounts_after, counted_for, counted_incomes, total_outstanding }
import ./rules/allowance {
  Flow, are_weekly, flows_by_household, flows_of, weekly_flows_are_ignored,
}
import ./rules/amounts { TooLarge, max_cents }
import ./rules/contracts { Contract, InForce, bills_in_cents }
import ./rules/parties { Party, Totals }
import ./rules/payments {
  Bill, Payment, Settlement, paid_by, paid_to, pays_in_turn, puts_first_bills_first, settle,
  total_due, unpaid_by,
}
import ./rules/price_index { Figure }
import ./rules/shopping { spent_on }
import ./scenario { Household, has_distinct_names, has_no_repeats }
import ./week { ContractWeek, HouseholdWeek }

pub data Ledger {
  savings: Totals,
  // There's one for each contract, in the same order.
  accounts: List<Account>,
}

// A week's payments and purchases, and the ledger that they leave.
pub data Closing { ledger: Ledger, contracts: List<ContractWeek>, households: List<HouseholdWeek> }

pub fn Ledger.open(households: [Household], contracts: [Contract]) -> Ledger fails TooLarge {
  proved require has_distinct_names(households)
  proved require every terms in contracts { terms.has_valid_paydays() }

  claim if succeeds { result.opens_with(households, contracts) }

  var savings = Totals.new()
  for at, household in households {
    invariant every left in at..households.size {
      savings.of(:household(households[left].name)) == 0
    }

    savings.add(:household(household.name), household.savings)
  }

  Ledger { savings, accounts: contracts.map(terms => Account.open(terms)) }
}

// Pays the contracts, and then sends each household shopping.
pub fn Ledger.close_week(
  self,
  number: Size,
  published: Figure,
  contracts: [InForce],
  bill_cents: Totals,
  households: [Household],
  market: Market,
) -> Closing fails TooLarge {
  proved require @accounts.size == contracts.size and has_distinct_names(households)
  proved require every party: Party { bill_cents.of(party) == bills_in_cents(party, contracts) }
  proved require market.stocks(households)

  claim if @has_room_for(contracts, households, market) { succeeds }
  claim if succeeds { result.ledger.carries_debts_from(self, result.contracts) }
  claim if succeeds { @waits_for_paydays(number, contracts, result.contracts) }
  claim if succeeds { reports_every_contract(result.contracts, contracts) }
  claim if succeeds { @pays_bills_in_turn(result.contracts) }
  claim if succeeds {
    result.ledger.balances_from(self, result.contracts, result.households)
  }

  claim if succeeds {
    result.ledger.counts_income_from(self, number, contracts, result.contracts, result.households)
  }

  claim if succeeds {
    result.ledger.sets_allowances(number, published, contracts, result.households)
  }

  claim if succeeds { reports_every_list(result.households, households) }
  claim if succeeds {
    charges_current_prices(result.households, households, market, contracts)
  }

  claim if succeeds {
    every week in result.households {
      shops_by_priority(week) and keeps_back_its_debts(week) and has_power_of_its_income(week)
    }
  }

  settlement = settle(bills_due(number, contracts, @accounts), @savings)
  accounts = accounts_after(number, contracts, @accounts, settlement.payments)
  counted = counted_incomes(contracts, accounts)
  flows = flows_by_household(number, published, contracts, accounts)

  // No household's bills or income can be more than all that's outstanding.
  prove every party: Party {
    max(bill_cents.of(party), settlement.received.of(party))
      <= total_outstanding(contracts, @accounts)
  }

  weeks = live_weeks(households, @savings, counted, bill_cents, settlement, flows, market)
  prove every week in weeks {
    makes_its_money_last(week, flows_of(week.name, number, published, contracts, accounts))
  } by {
    own = flows_of(week.name, number, published, contracts, accounts)
    if not flows.has(week.name) {
      weekly_flows_are_ignored(own)
      weekly_flows_are_ignored([])
    }
  }

  Closing {
    contracts: contract_weeks(contracts, settlement.payments, accounts),
    ledger: Ledger { savings: savings_after(weeks), accounts },
    households: weeks,
  }
}

// No household would pass the limit, even if all that's outstanding were paid to it or by it.
pub spec fn Ledger.has_room_for(
  self,
  contracts: [InForce],
  households: [Household],
  market: Market,
) -> Bool {
  due = total_outstanding(contracts, @accounts)
  due <= max_cents and every household in households {
    due + @savings.of(:household(household.name)) <= max_cents
      and due + market.price_of(household.shopping_list) <= max_cents
  }
}

// Each household has the savings that it was given, each contract has built up enough for a full
// first payday, and nothing is owed.
pub spec fn Ledger.opens_with(self, households: [Household], contracts: [Contract]) -> Bool {
  @accounts.size == contracts.size
    and (every at, account in @accounts { account.opens_for(contracts[at]) })
    and every household in households {
      @savings.of(:household(household.name)) == household.savings
    }
}

pub spec fn Ledger.is_ready_for(self, number: Size, contracts: [InForce]) -> Bool {
  @accounts.size == contracts.size
    and every at, account in @accounts { account.is_ready_for(contracts[at].terms, number) }
}

// Each week's amount is due that week, and a household counts and can spend all that it has.
pub spec fn Ledger.works_week_by_week(
  self,
  contracts: [ContractWeek],
  households: [HouseholdWeek],
) -> Bool {
  contracts.size == @accounts.size
    and (every at, week in contracts {
      week.not_yet_due == 0 and week.paid + week.unpaid == week.amount + @accounts[at].arrears
    })
    and every week in households {
      week.counted_income == week.income
        and week.allowance == max(week.savings + week.spent - week.debt, 0)
    }
}

// Each payment goes from its contract's own payer to its own payee.
pub spec fn reports_every_contract(weeks: [ContractWeek], contracts: [InForce]) -> Bool {
  weeks.size == contracts.size and every at, week in weeks {
    terms = contracts[at].terms
    week.name == terms.name
      and week.payer == terms.payer
      and week.payee == terms.payee
      and week.amount == contracts[at].amount()
  }
}

// Every cent that a contract has built up is paid, owed or not yet due.
pub spec fn Ledger.carries_debts_from(self, before: Ledger, contracts: [ContractWeek]) -> Bool {
  contracts.size == @accounts.size
    and contracts.size == before.accounts.size
    and every at, contract in contracts {
      was = before.accounts[at]
      contract.paid + contract.unpaid + contract.not_yet_due
          == contract.amount + was.arrears + was.not_yet_due
        and contract.unpaid == @accounts[at].arrears
        and contract.not_yet_due == @accounts[at].not_yet_due
    }
}

// A payday leaves nothing that's not yet due. In any other week, only the old debts are asked for.
pub spec fn Ledger.waits_for_paydays(
  self,
  number: Size,
  contracts: [InForce],
  weeks: [ContractWeek],
) -> Bool {
  weeks.size == contracts.size and weeks.size == @accounts.size and every at, week in weeks {
    if contracts[at].terms.paydays.includes(number) {
      week.not_yet_due == 0
    } else {
      week.paid + week.unpaid == @accounts[at].arrears
    }
  }
}

// Starting from these savings, a bill is left unpaid only if its payer has run out of money, and
// is never paid at the expense of one above it.
pub spec fn Ledger.pays_bills_in_turn(self, contracts: [ContractWeek]) -> Bool {
  payments = payments_of(contracts)
  pays_in_turn(payments, @savings) and puts_first_bills_first(payments, @savings)
}

// A household's savings change by exactly what was paid to it and by it.
pub spec fn Ledger.balances_from(
  self,
  before: Ledger,
  contracts: [ContractWeek],
  households: [HouseholdWeek],
) -> Bool {
  every week in households {
    party: Party = :household(week.name)
    week.income == income_of(party, contracts)
      and week.bills_paid == outlay_of(party, contracts)
      and week.debt == debt_of(party, contracts)
      and week.spent == spent_on(week.purchases)
      and week.savings == before.savings.of(party) + week.income - week.bills_paid - week.spent
      and week.savings == @savings.of(party)
  }
}

// Each contract spreads what it really paid, and a household counts the contracts that pay it.
pub spec fn Ledger.counts_income_from(
  self,
  before: Ledger,
  number: Size,
  contracts: [InForce],
  weeks: [ContractWeek],
  households: [HouseholdWeek],
) -> Bool {
  @accounts.size == contracts.size
    and before.accounts.size == contracts.size
    and weeks.size == contracts.size
    and (every at, account in @accounts {
      account.counts_from(before.accounts[at], contracts[at].terms, number, weeks[at].paid)
    })
    and every week in households {
      week.counted_income == counted_for(:household(week.name), contracts, @accounts)
    }
}

// Each household looks ahead over all its own contracts, and no others, by the published figure.
pub spec fn Ledger.sets_allowances(
  self,
  number: Size,
  published: Figure,
  contracts: [InForce],
  households: [HouseholdWeek],
) -> Bool {
  @accounts.size == contracts.size and every week in households {
    makes_its_money_last(week, flows_of(week.name, number, published, contracts, @accounts))
  }
}

// Every unit that a household wanted is reported as either bought or given up, in its list's order.
pub spec fn reports_every_list(weeks: [HouseholdWeek], households: [Household]) -> Bool {
  weeks.size == households.size and every at, week in weeks {
    list = households[at].shopping_list
    week.name == households[at].name
      and week.purchases.size == list.size
      and every line, purchase in week.purchases {
        purchase.good == list[line].good
          and purchase.bought + purchase.given_up == list[line].quantity
      }
  }
}

// Each purchase is at the market's price, and the cost of living is the household's own bills and
// its whole list at those prices.
pub spec fn charges_current_prices(
  weeks: [HouseholdWeek],
  households: [Household],
  market: Market,
  contracts: [InForce],
) -> Bool {
  weeks.size == households.size and every at, week in weeks {
    bill_cents = bills_in_cents(:household(week.name), contracts)
    week.cost_of_living == bill_cents + market.price_of(households[at].shopping_list)
      and every purchase in week.purchases {
        market.goods.get(purchase.good)?.price == purchase.price
      }
  }
}

spec fn payments_of(contracts: [ContractWeek]) -> [Payment] {
  contracts.map(week => Payment {
    payer: week.payer,
    payee: week.payee,
    paid: week.paid,
    unpaid: week.unpaid,
  })
}

spec fn debt_of(party: Party, contracts: [ContractWeek]) -> Int {
  contracts.sum(contract => if contract.payer == party { contract.unpaid } else { 0 })
}

spec fn income_of(party: Party, contracts: [ContractWeek]) -> Int {
  contracts.sum(contract => if contract.payee == party { contract.paid } else { 0 })
}

spec fn outlay_of(party: Party, contracts: [ContractWeek]) -> Int {
  contracts.sum(contract => if contract.payer == party { contract.paid } else { 0 })
}

fn bills_due(number: Size, contracts: [InForce], accounts: [Account]) -> List<Bill> fails TooLarge {
  require accounts.size == contracts.size

  spec total = total_outstanding(contracts, accounts)

  claim if succeeds { total_due(result) <= total } else { total > max_cents }
  claim if succeeds {
    result.size == contracts.size and every at, bill in result {
      bill.payer == contracts[at].terms.payer
        and bill.payee == contracts[at].terms.payee
        and bill.due == accounts[at].exact_due(contracts[at], number)
    }
  }

  var bills = List<Bill>()
  for at, contract in contracts {
    invariant total_due(bills) <= total_outstanding(contracts[..at], accounts[..at])

    due = accounts[at].due(contract, number)
    bills.push(Bill { payer: contract.terms.payer, payee: contract.terms.payee, due })
  }

  bills
}

fn live_weeks(
  households: [Household],
  savings: Totals,
  counted: Totals,
  bill_cents: Totals,
  settlement: Settlement,
  flows: Map<Text, List<Flow>>,
  market: Market,
) -> List<HouseholdWeek> fails TooLarge {
  proved require settlement.is_covered_by(savings) and market.stocks(households)

  households.map(household => {
    party: Party = :household(household.name)
    finances = Finances {
      savings: savings.of(party),
      income: settlement.received.of(party),
      counted_income: counted.of(party),
      bills: bill_cents.of(party),
      bills_paid: settlement.paid.of(party),
      debt: settlement.unpaid.of(party),
    }

    list = market.priced(household.shopping_list)
    live_week(household.name, finances, list, flows.get(household.name) else [])
  })
}

fn savings_after(weeks: [HouseholdWeek]) -> Totals fails TooLarge {
  proved require has_no_repeats(weeks.map(week => week.name))

  claim succeeds and every week in weeks { result.of(:household(week.name)) == week.savings }

  var savings = Totals.new()
  for at, week in weeks {
    invariant every left in at..weeks.size { savings.of(:household(weeks[left].name)) == 0 }

    savings.add(:household(week.name), week.savings)
  }

  savings
}

fn contract_weeks(
  contracts: [InForce],
  payments: [Payment],
  accounts: [Account],
) -> List<ContractWeek> {
  require payments.size == contracts.size and accounts.size == contracts.size

  claim payments_of(result) == payments
  claim every party: Party {
    income_of(party, result) == paid_to(party, payments)
      and outlay_of(party, result) == paid_by(party, payments)
      and debt_of(party, result) == unpaid_by(party, payments)
  }

  List.filled_by(contracts.size, at => {
    Payment { payer, payee, paid, unpaid } = payments[at]
    ContractWeek {
      name: contracts[at].terms.name,
      payer,
      payee,
      amount: contracts[at].amount(),
      paid,
      unpaid,
      not_yet_due: accounts[at].not_yet_due,
    }
  })
}
