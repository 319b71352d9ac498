import ./amounts { max_cents }

// Its margin is 20%, which is thin below 15%.
const bread = Listing {
  shop: "bakery",
  reviews: Calendar { first_week: 2, every_weeks: 2 },
  thin_below: 75,
  usual_sales: 100_000,
  opening_price: 1000,
  opening_cost: 800,
  supply_cost: Unrounded.new(500),
  price: 1000,
}

test "a unit carries its share of the shop's bills, rounded up" {
  expect bread.cost(30_000) == 800
  expect bread.cost(30_001) == 801
}

test "a margin that's just at the limit isn't thin" { expect bread.reviewed_price(2, 850) == 1000 }

test "a thin margin is put back, to the next whole cent" {
  expect bread.reviewed_price(2, 851) == 1064
}

test "even a loss waits for the review date" { expect bread.reviewed_price(3, 2000) == 1000 }

test "a fall in costs leaves the price alone" { expect bread.reviewed_price(2, 1) == 1000 }

test "a good that opened at cost is repriced when it would make a loss" {
  at_cost = Listing { ..bread, opening_cost: 1000 }
  expect at_cost.reviewed_price(2, 1000) == 1000
  expect at_cost.reviewed_price(2, 1001) == 1001
}

test "a shock changes the cost of supplies, to the nearest cent" {
  var shocked = bread
  shocked.shock(10.10)
  expect shocked.supply_cost.cents() == 551
  shocked.shock(-100)
  expect shocked.supply_cost.cents() == 0
}

test "a price that's too large to count is refused" {
  expect bread.reviewed_price(2, max_cents) fails TooLarge {}
}
