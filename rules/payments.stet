// Moves the week's wages, rents and other contract payments.

import ./amounts { Cents, TooLarge, max_cents }
import ./parties { Party, Totals }

// What's due on one contract, including what was left unpaid before.
pub data Bill { payer: Party, payee: Party, due: Cents }

pub data Payment { payer: Party, payee: Party, paid: Cents, unpaid: Cents }

pub data Settlement {
  // There's one for each bill, in the same order.
  payments: List<Payment>,
  received: Totals,
  paid: Totals,
  unpaid: Totals,
}

pub spec fn paid_to(party: Party, payments: [Payment]) -> Int {
  payments.sum(payment => if payment.payee == party { payment.paid } else { 0 })
}

pub spec fn paid_by(party: Party, payments: [Payment]) -> Int {
  payments.sum(payment => if payment.payer == party { payment.paid } else { 0 })
}

pub spec fn unpaid_by(party: Party, payments: [Payment]) -> Int {
  payments.sum(payment => if payment.payer == party { payment.unpaid } else { 0 })
}

// Each party's totals are the sums of its own payments.
pub spec fn Settlement.adds_up(self) -> Bool {
  every party: Party {
    @received.of(party) == paid_to(party, @payments)
      and @paid.of(party) == paid_by(party, @payments)
      and @unpaid.of(party) == unpaid_by(party, @payments)
  }
}

// No household pays with money that it doesn't have.
pub spec fn Settlement.is_covered_by(self, savings: Totals) -> Bool {
  every party: Party {
    party is not :household(_) or @paid.of(party) <= savings.of(party) + @received.of(party)
  }
}

// Shops and outsiders pay in full, and a household pays as much as it has when the bill's turn
// comes, apart from what it owes on the bills above.
pub spec fn pays_in_turn(payments: [Payment], savings: Totals) -> Bool {
  every at, payment in payments {
    Payment { payer, paid, unpaid, .. } = payment
    if payer is :household(_) {
      cash = savings.of(payer) + net_of(payer, payments[..at]) + advanced_to(payer, payments[at..])
      paid == min(paid + unpaid, max(cash - unpaid_by(payer, payments[..at]), 0))
    } else {
      unpaid == 0
    }
  }
}

// A household that paid anything on a bill is left with all that it still owes on the bills above.
pub spec fn puts_first_bills_first(payments: [Payment], savings: Totals) -> Bool {
  every at, payment in payments {
    payer = payment.payer
    if payer is :household(_) and payment.paid > 0 {
      savings.of(payer) + net_of(payer, payments) >= unpaid_by(payer, payments[..at])
    }
  }
}

spec fn net_of(party: Party, payments: [Payment]) -> Int {
  paid_to(party, payments) - paid_by(party, payments)
}

// What shops and outsiders pay the party, which arrives before any household's turn.
spec fn advanced_to(party: Party, payments: [Payment]) -> Int {
  payments.sum(payment => if payment.payee == party and payment.payer is not :household(_) {
    payment.paid
  } else {
    0
  })
}

pub spec fn total_due(bills: [Bill]) -> Int { bills.sum(bill => bill.due) }

spec fn paid_early_to(party: Party, bills: [Bill]) -> Int {
  bills.sum(bill => if bill.payee == party and bill.payer is not :household(_) {
    bill.due
  } else {
    0
  })
}

// Shops and outsiders pay first, and always in full. Then households pay in the order of the
// bills, each with as much as it has by then and doesn't owe on an earlier one.
pub fn settle(bills: [Bill], savings: Totals) -> Settlement fails TooLarge {
  claim if fails { total_due(bills) > max_cents }
  claim if succeeds { result.adds_up() and result.payments.size == bills.size }
  claim if succeeds {
    every at, payment in result.payments {
      payment.payer == bills[at].payer
        and payment.payee == bills[at].payee
        and payment.paid + payment.unpaid == bills[at].due
        and (payment.payer is :household(_) or payment.unpaid == 0)
    }
  }

  claim if succeeds {
    every party: Party { result.received.of(party) <= total_due(bills) }
  }

  claim if succeeds { result.is_covered_by(savings) }
  claim if succeeds { pays_in_turn(result.payments, savings) }
  claim if succeeds { puts_first_bills_first(result.payments, savings) }

  var received = Totals.new(), paid = Totals.new(), unpaid = Totals.new()
  for at, bill in bills {
    invariant every party: Party { received.of(party) == paid_early_to(party, bills[..at]) }

    if bill.payer is not :household(_) { received.add(bill.payee, bill.due) }
  }

  var payments = List<Payment>()
  for at, bill in bills {
    invariant every party: Party {
      received.of(party) == paid_to(party, payments) + paid_early_to(party, bills[at..])
    }

    invariant every party: Party { paid_to(party, payments) <= total_due(bills[..at]) }
    invariant every party: Party { paid.of(party) + unpaid.of(party) <= total_due(bills[..at]) }
    invariant every party: Party { paid.of(party) == paid_by(party, payments) }
    invariant every party: Party { unpaid.of(party) == unpaid_by(party, payments) }
    invariant every earlier, payment in payments {
      party = payment.payer
      cash = savings.of(party)
        + net_of(party, payments[..earlier])
        + paid_early_to(party, bills[earlier..])
      spare = max(cash - unpaid_by(party, payments[..earlier]), 0)
      party is not :household(_) or payment.paid == min(bills[earlier].due, spare)
    }

    invariant every earlier, payment in payments {
      party = payment.payer
      if party is :household(_) and payment.paid > 0 {
        savings.of(party) + received.of(party) - paid.of(party)
          >= unpaid_by(party, payments[..earlier])
      }
    }

    Bill { payer, payee, due } = bill
    prove every earlier in 0..at {
      unpaid_by(payer, payments[..earlier]) <= unpaid_by(payer, payments)
    }

    prove total_due(bills) == total_due(bills[..at]) + due + total_due(bills[at + 1..])
    prove paid_early_to(payee, bills[at + 1..]) <= total_due(bills[at + 1..])
    var amount = due
    if payer is :household(_) {
      // Money that came too late for an earlier bill is kept back, to pay that one next week.
      cash = savings.of(payer) + received.of(payer) - paid.of(payer)
      amount = min(due, max(cash - unpaid.of(payer), 0))
      received.add(payee, amount)
    }

    paid.add(payer, amount)
    unpaid.add(payer, due - amount)
    payments.push(Payment { payer, payee, paid: amount, unpaid: due - amount })
  }

  proof advances_are_paid(bills, payments)
  Settlement { payments, received, paid, unpaid }
}

proof fn advances_are_paid(bills: [Bill], payments: [Payment]) {
  require payments.size == bills.size and every at, payment in payments {
    payment.payer == bills[at].payer
      and payment.payee == bills[at].payee
      and (payment.payer is :household(_) or payment.paid == bills[at].due)
  }

  claim every at, payment in payments {
    advanced_to(payment.payer, payments[at..]) == paid_early_to(payment.payer, bills[at..])
  }
}
