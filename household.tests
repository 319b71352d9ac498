const bread: List<Line> = [Line { good: "bread", quantity: 6, price: 1000 }]

const comfortable = Finances {
  savings: 0,
  income: 10_000,
  counted_income: 10_000,
  bills: 4000,
  bills_paid: 4000,
  debt: 0,
}

test "an income that just covers the week has a purchasing power of 100" {
  week = live_week("Ana", comfortable, bread, [])
  expect week.purchasing_power == 100 and week.savings == 0 and week.purchases[0].given_up == 0
}

test "a cent less shows, and costs a loaf" {
  week = live_week("Ana", Finances { ..comfortable, income: 9999, counted_income: 9999 }, bread, [])
  expect week.purchasing_power == 99.99 and week.savings == 999 and week.purchases[0].given_up == 1
}

test "savings pay for purchases, but don't count as purchasing power" {
  week = live_week(
    "Ana",
    Finances { ..comfortable, savings: 5000, income: 5000, counted_income: 5000 },
    bread,
    [],
  )
  expect week.purchasing_power == 50 and week.purchases[0].given_up == 0
}

test "money that's owed isn't spent" {
  week = live_week("Ana", Finances { ..comfortable, bills_paid: 0, debt: 8000 }, bread, [])
  expect week.spent == 2000 and week.savings == 8000
}
