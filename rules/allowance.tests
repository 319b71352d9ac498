fn wage(amount: Cents, not_yet_due: Cents, first_week: Size, every_weeks: Size) -> Flow {
  paydays = Calendar { first_week, every_weeks }
  Flow { is_income: true, amount, not_yet_due, paydays, next_adjustment: 1, next_amount: amount }
}

fn rent(amount: Cents, not_yet_due: Cents, first_week: Size, every_weeks: Size) -> Flow {
  Flow { ..wage(amount, not_yet_due, first_week, every_weeks), is_income: false }
}

test "with only weekly contracts, a household looks at this week alone" {
  expect allowance(500, []) == 500
  expect allowance(500, [rent(9000, 0, 1, 1)]) == 500
  expect allowance(-500, [wage(9000, 0, 1, 1)]) == 0
}

test "the payday itself is one of the weeks that the money has to last" {
  expect allowance(400, [wage(100, 0, 4, 4)]) == 100
  expect allowance(400, [wage(10, 0, 4, 4)]) == 88
}

test "with one spacing, the furthest payday sets how far it looks" {
  expect allowance(1000, [rent(100, 0, 1, 5), wage(0, 0, 2, 5)]) == 300
}

test "with mixed spacings it looks through their cycle, in which each may come several times" {
  expect allowance(1000, [rent(100, 100, 1, 2), wage(1000, 0, 5, 5)]) == 120
  expect allowance(1300, [wage(0, 0, 1, 4), rent(0, 0, 1, 6), wage(0, 0, 1, 1)]) == 100
}

test "it never looks more than 52 weeks past this one" {
  expect allowance(5300, [wage(0, 0, 1, 3), rent(0, 0, 1, 17)]) == 101
  expect allowance(5300, [wage(0, 0, 1, 4), rent(0, 0, 1, 13)]) == 100
  expect allowance(5300, [wage(0, 0, 1, 51), rent(0, 0, 1, 52)]) == 100
}

test "if spending nothing would still leave it short, it spends nothing" {
  expect allowance(399, [rent(100, 100, 3, 4)]) == 0
  expect allowance(404, [rent(100, 100, 3, 4)]) == 1
}

test "sums in the look-ahead may be far past the limit" {
  wages = List.filled(5000, wage(max_cents, max_cents, 1, 1))
  rents = List.filled(5000, rent(max_cents, max_cents, 1, 1))
  expect allowance(5300, wages + [rent(0, 0, 52, 52)]) == 5300
  expect allowance(5300, wages + rents + [rent(0, 0, 52, 52)]) == 100
  expect allowance(5300, rents + [rent(0, 0, 52, 52)]) == 0
}

test "a raise builds up from its own week, and counts once its payday has come" {
  raised = Flow { ..rent(100, 0, 4, 4), next_adjustment: 3, next_amount: 150 }
  expect allowance(1000, [raised]) == 100
  expect allowance(1000, [Flow { ..raised, next_adjustment: 4 }]) == 110
  expect allowance(1000, [Flow { ..raised, next_adjustment: each(5, 1 << 56) }]) == 120
}

test "the largest raises cancel to the cent" {
  pay = Flow { ..wage(0, 0, 1, 1), next_amount: 1 << 100 }
  bill = Flow { ..pay, is_income: false }
  yearly = rent(0, 0, 52, 52)
  expect allowance(5300, [pay, yearly]) == 5300 and allowance(5300, [bill, yearly]) == 0
  expect allowance(5300, [bill, bill, pay, pay, yearly]) == 100
  expect allowance(5300, [bill, Flow { ..pay, next_amount: (1 << 100) - 1 }, yearly]) == 99
}
