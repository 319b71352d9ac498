import ./amounts { max_cents }

fn wage(amount: Cents, indexation: Indexation, trigger: Trigger = 0) -> InForce {
  InForce.new(Contract {
    name: "wage",
    payer: :shop("bakery"),
    payee: :household("Ana"),
    amount,
    paydays: Calendar { first_week: 1, every_weeks: 1 },
    adjustments: Calendar { first_week: 4, every_weeks: 4 },
    indexation,
    trigger,
  })
}

fn figure(level: Level) -> Figure { Figure { measured_week: 1, level } }

test "an amount waits for its date, however high the index is" {
  expect wage(1000, 100).adjusted(each(1, 3, 5, 7), figure(900)).amount() == 1000
}

test "a raise makes up for the agreed share of inflation" {
  expect wage(1000, 0).adjusted(4, figure(120)).amount() == 1000
  expect wage(1000, 50).adjusted(4, figure(120)).amount() == 1100
  expect wage(1000, 100).adjusted(4, figure(120)).amount() == 1200
  expect wage(1000, 150).adjusted(4, figure(120)).amount() == 1300
}

test "each raise covers only the inflation since the last figure used" {
  raised = wage(1000, 50).adjusted(4, figure(120))
  expect raised.adjusted(8, figure(120)).amount() == 1100
  expect raised.adjusted(8, figure(144)).amount() == 1210
}

test "a raise is rounded to the nearest cent" {
  expect wage(1000, 100).adjusted(4, figure(100.04)).amount() == 1000
  expect wage(1000, 100).adjusted(4, figure(100.05)).amount() == 1001
}

// 10% above 110.01 is 121.011.
test "a trigger is compared with no rounding" {
  raised = wage(1000, 100, trigger: 10).adjusted(4, figure(110.01))
  expect raised.adjusted(8, figure(121.01)) == raised
  expect raised.adjusted(8, figure(121.02)).amount() == 1210
}

test "the largest trigger is compared exactly, even with the highest figures" {
  raised = wage(1, 100, trigger: 10_000).adjusted(4, figure(90_000_000_000_000))
  expect raised.adjusted(8, figure(9_089_999_999_999_999.99)) == raised
  expect raised.adjusted(8, figure(9_090_000_000_000_000)).amount() == 90_900_000_000_000
}

test "a raise that's too small to show still starts the next rise" {
  raised = wage(1, 100, trigger: 10).adjusted(4, figure(145))
  expect raised.amount() == 1 and raised.adjusted(8, figure(159)).amount() == 1
  expect raised.adjusted(8, figure(159.5)).amount() == 2
}

test "an amount that's too large to count is refused" {
  expect wage(max_cents, 10_000).adjusted(4, figure(10_000_000_000_000_000)) fails TooLarge {}
}

test "a party's bills are added up" {
  bills = weekly_bills([wage(1000, 0), wage(234, 0)])
  expect bills.of(:shop("bakery")) == 1234 and bills.of(:household("Ana")) == 0
}
