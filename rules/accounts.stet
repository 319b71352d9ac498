// Holds a contract's money from the week that it's earned until its payday, and then spreads
// it over the weeks that it has to last.

import ./amounts { Cents, TooLarge, max_cents, to_cents }
import ./contracts { Contract, InForce }
import ./parties { Party, Totals }
import ./payments { Payment }

// Where a contract's money stands at the end of a week.
pub data Account {
  // What has built up since the last payday.
  not_yet_due: Cents,
  // What has fallen due and is still owed.
  arrears: Cents,
  // What the week counted as the payee's income.
  counted: Cents,
  // What has been paid, and is left for later weeks to count.
  uncounted: Cents,
}

// The weeks before the opening have built up too, so that the first payday is a full one.
pub fn Account.open(terms: Contract) -> Account fails TooLarge {
  proved require terms.has_valid_paydays()

  claim if succeeds { result.opens_for(terms) } else { built_up_at_opening(terms) > max_cents }

  weeks_before = terms.paydays.every_weeks - terms.paydays.first_week
  not_yet_due = to_cents(i128(weeks_before) * terms.amount)
  Account { not_yet_due, arrears: 0, counted: 0, uncounted: 0 }
}

// Returns what the payer is asked for in `week`.
pub fn Account.due(self, contract: InForce, week: Size) -> Cents fails TooLarge {
  spec due = @exact_due(contract, week)

  claim if due <= max_cents { succeeds and result == due } else { fails }

  is_payday = contract.terms.paydays.includes(week)
  to_cents(@arrears + if is_payday { @not_yet_due + contract.amount() } else { 0 })
}

// Returns the account at the end of `week`, given what became of the amount that was due.
pub fn Account.after(self, contract: InForce, week: Size, payment: Payment) -> Account
    fails TooLarge {
  claim if succeeds { result.follows(self, contract, week, payment) }
  claim if payment.paid <= @exact_due(contract, week) {
    most = contract.amount() + @outstanding()
    if succeeds { result.counted <= most } else { most > max_cents }
  }

  paydays = contract.terms.paydays
  not_yet_due = if paydays.includes(week) { 0 } else { to_cents(@not_yet_due + contract.amount()) }
  arrears = payment.unpaid
  to_count = to_cents(@uncounted + payment.paid)
  if week < paydays.first_week {
    return Account { not_yet_due, arrears, counted: contract.terms.amount, uncounted: to_count }
  }

  counted = to_count / paydays.weeks_to_next(week)
  Account { not_yet_due, arrears, counted, uncounted: to_count - counted }
}

pub fn accounts_after(
  number: Size,
  contracts: [InForce],
  accounts: [Account],
  payments: [Payment],
) -> List<Account> fails TooLarge {
  require accounts.size == contracts.size and payments.size == contracts.size
  proved require every at, payment in payments {
    payment.paid <= accounts[at].exact_due(contracts[at], number)
  }

  spec total = total_outstanding(contracts, accounts)

  claim if succeeds { result.sum(account => account.counted) <= total } else { total > max_cents }
  claim if succeeds {
    result.size == accounts.size and every at, account in result {
      account.follows(accounts[at], contracts[at], number, payments[at])
    }
  }

  var after = List<Account>()
  for at, account in accounts {
    invariant after.sum(done => done.counted) <= total_outstanding(contracts[..at], accounts[..at])

    after.push(account.after(contracts[at], number, payments[at]))
  }

  after
}

// Only households count their income, so no other party's total can get a week refused.
pub fn counted_incomes(contracts: [InForce], accounts: [Account]) -> Totals fails TooLarge {
  require accounts.size == contracts.size

  claim if fails { accounts.sum(account => account.counted) > max_cents }
  claim if succeeds {
    every party: Party {
      party is not :household(_) or result.of(party) == counted_for(party, contracts, accounts)
    }
  }

  var counted = Totals.new()
  for at, contract in contracts {
    invariant every party: Party {
      counted.of(party) <= accounts[..at].sum(done => done.counted)
    }

    payee = contract.terms.payee
    if payee is :household(_) { counted.add(payee, accounts[at].counted) }
  }

  counted
}

pub spec fn Account.follows(
  self,
  before: Account,
  contract: InForce,
  week: Size,
  payment: Payment,
) -> Bool {
  @arrears == payment.unpaid
    and @not_yet_due
      == (if contract.terms.paydays.includes(week) {
        0
      } else {
        before.not_yet_due + contract.amount()
      })
    and @counts_from(before, contract.terms, week, payment.paid)
}

// Before its first payday a contract counts its opening amount. From then on it counts an even
// share of what it has paid, rounded down, and keeps the rest for the weeks before the next payday.
pub spec fn Account.counts_from(
  self,
  before: Account,
  terms: Contract,
  week: Size,
  paid: Int,
) -> Bool {
  to_count = before.uncounted + paid
  if week < terms.paydays.first_week {
    @counted == terms.amount and @uncounted == to_count
  } else {
    @counted == to_count / terms.paydays.weeks_to_next(week) and @uncounted == to_count - @counted
  }
}

// A payday begins with nothing left to count, and nothing is owed or paid before the first. A
// weekly contract never has anything that's not yet due.
pub spec fn Account.is_ready_for(self, terms: Contract, week: Size) -> Bool {
  paydays = terms.paydays
  (week > paydays.first_week or (@arrears == 0 and @uncounted == 0))
    and (not paydays.includes(week) or @uncounted == 0)
    and (paydays.every_weeks > 1 or @not_yet_due == 0)
}

pub spec fn Account.opens_for(self, terms: Contract) -> Bool {
  @not_yet_due == built_up_at_opening(terms) and @arrears == 0 and @uncounted == 0
}

spec fn built_up_at_opening(terms: Contract) -> Int {
  terms.amount * (terms.paydays.every_weeks - terms.paydays.first_week)
}

// Old debts are due every week, and what has built up is due on a payday.
pub spec fn Account.exact_due(self, contract: InForce, week: Size) -> Int {
  if contract.terms.paydays.includes(week) {
    @arrears + @not_yet_due + contract.amount()
  } else {
    @arrears
  }
}

// All that's still to be paid, whether it's due or not, or still to be counted.
pub spec fn Account.outstanding(self) -> Int { @not_yet_due + @arrears + @uncounted }

// That's of all the contracts, once this week's amounts have built up too.
pub spec fn total_outstanding(contracts: [InForce], accounts: [Account]) -> Int {
  contracts.sum(contract => contract.amount()) + accounts.sum(account => account.outstanding())
}

pub spec fn counted_for(party: Party, contracts: [InForce], accounts: [Account]) -> Int {
  require accounts.size == contracts.size

  range_list(0, contracts.size)
    .sum(at => if contracts[at].terms.payee == party { accounts[at].counted } else { 0 })
}
