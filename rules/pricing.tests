import ./amounts { max_cents }

// Its margin is 20%, which is thin below 15%.
const bread = Listing {
  shop: "bakery",
  reviews: Calendar { first_week: 2, every_weeks: 2 },
  thin_below: 75,
  usual_sales: 100_000,
  opening_price: 1000,
  opening_supplies: 500,
  opening_bills: 30_000,
  supply_cost: Unrounded.new(500),
  price: 1000,
}

test "a unit carries its share of the shop's bills, rounded up" {
  expect bread.reported_cost(30_000) == 800
  expect bread.reported_cost(30_001) == 801
}

// The shop has a review in week 2.
fn reviewed(listing: Listing, supplies: Cents, bill_cents: Cents = 30_000, week: Int = 2) -> Price {
  shocked = Listing { ..listing, supply_cost: Unrounded.new(supplies) }
  shocked.reviewed_price(week, bill_cents * parts_per_cent)
}

test "a margin that's just at the limit isn't thin" { expect reviewed(bread, 550) == 1000 }

test "a price that's behind its supplies is put back, to the next whole cent" {
  expect reviewed(bread, 551) == 1064
}

test "a price that wages take past its supplies is rounded down" {
  expect reviewed(bread, 500, bill_cents: 35_100) == 1063
}

test "a fraction of a cent in the cost can make a margin thin" {
  expect reviewed(bread, 550, bill_cents: 30_001) == 1063
}

test "even a loss waits for the review date" { expect reviewed(bread, 1700, week: 3) == 1000 }

test "a fall in costs leaves the price alone" { expect reviewed(bread, 1, bill_cents: 0) == 1000 }

test "a good that opened at cost is repriced when it would make a loss" {
  at_cost = Listing { ..bread, opening_supplies: 700 }
  expect reviewed(at_cost, 700) == 1000
  expect reviewed(at_cost, 701) == 1001
}

test "margins are compared exactly, even with the largest amounts" {
  half = max_cents / 2
  dear = Listing {
    ..bread,
    thin_below: 100,
    usual_sales: max_cents,
    opening_price: half,
    opening_supplies: 1,
    opening_bills: half,
    price: half,
  }

  expect reviewed(dear, 1, bill_cents: half) == half
  expect reviewed(dear, 2, bill_cents: half) == half + 2
}

test "a shock changes the cost of supplies, to the nearest cent" {
  var shocked = bread
  shocked.shock(10.10)
  expect shocked.supply_cost.cents() == 551
  shocked.shock(-100)
  expect shocked.supply_cost.cents() == 0
}

test "a price that's too large to count is refused" {
  expect reviewed(bread, max_cents) fails TooLarge {}
}
