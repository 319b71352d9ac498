const groceries: List<Line> = [
  Line { good: "bread", quantity: 3, price: 100 },
  Line { good: "beef", quantity: 2, price: 900 },
  Line { good: "sweets", quantity: 4, price: 10 },
]

fn given_up_with(budget: Cents) -> List<Int> {
  go_shopping(groceries, budget).purchases.map(purchase => Int(purchase.given_up))
}

test "a budget that just covers the list gives up nothing" {
  expect full_cost(groceries) == 2140
  expect given_up_with(2140) == [0, 0, 0]
}

test "a cent less gives up one unit of the last line" { expect given_up_with(2139) == [0, 0, 1] }

test "cheap sweets aren't bought while beef is given up" {
  expect given_up_with(2099) == [0, 1, 4]
  expect go_shopping(groceries, 2099).spent == 1200
}

test "no money gives up everything" { expect given_up_with(0) == [3, 2, 4] }

test "a list that costs too much to count is refused" {
  expect full_cost([Line { good: "gold", quantity: max_cents, price: max_cents }]) fails TooLarge {}
}
