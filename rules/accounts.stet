// Holds a contract's money from the week that it's earned until its payday.

import ./amounts { Cents, TooLarge, max_cents, to_cents }
import ./contracts { Contract, InForce }
import ./payments { Payment }

// Where a contract's money stands at the end of a week.
pub data Account {
  // What has built up since the last payday.
  not_yet_due: Cents,
  // What has fallen due and is still owed.
  arrears: Cents,
}

// The weeks before the opening have built up too, so that the first payday is a full one.
pub fn Account.open(terms: Contract) -> Account fails TooLarge {
  proved require terms.has_valid_paydays()

  claim if succeeds { result.opens_for(terms) } else { built_up_at_opening(terms) > max_cents }

  weeks_before = terms.paydays.every_weeks - terms.paydays.first_week
  Account { not_yet_due: to_cents(i128(weeks_before) * terms.amount), arrears: 0 }
}

// Returns what the payer is asked for in `week`.
pub fn Account.due(self, contract: InForce, week: Size) -> Cents fails TooLarge {
  spec due = @exact_due(contract, week)

  claim if due <= max_cents { succeeds and result == due } else { fails }

  is_payday = contract.terms.paydays.includes(week)
  to_cents(@arrears + if is_payday { @not_yet_due + contract.amount() } else { 0 })
}

// Returns the account at the end of `week`, given what became of the amount that was due.
pub fn Account.after(self, contract: InForce, week: Size, payment: Payment) -> Account
    fails TooLarge {
  is_payday = contract.terms.paydays.includes(week)
  not_yet_due = if is_payday { 0 } else { to_cents(@not_yet_due + contract.amount()) }
  Account { not_yet_due, arrears: payment.unpaid }
}

pub spec fn Account.opens_for(self, terms: Contract) -> Bool {
  @not_yet_due == built_up_at_opening(terms) and @arrears == 0
}

spec fn built_up_at_opening(terms: Contract) -> Int {
  terms.amount * (terms.paydays.every_weeks - terms.paydays.first_week)
}

// Old debts are due every week, and what has built up is due on a payday.
pub spec fn Account.exact_due(self, contract: InForce, week: Size) -> Int {
  if contract.terms.paydays.includes(week) { @outstanding() + contract.amount() } else { @arrears }
}

// All that's still to be paid, whether it's due or not.
pub spec fn Account.outstanding(self) -> Int { @not_yet_due + @arrears }
