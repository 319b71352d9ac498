// Decides what a household buys when its money may not cover its list.

import ./amounts { Cents, Price, TooLarge, max_cents, to_cents }

// A number of units. Any more would cost too much to count, even at a cent each.
pub type Quantity = Int where 1 <= it <= max_cents

// One line of a shopping list, at this week's price.
pub data Line { good: Text, quantity: Quantity, price: Price }

// What became of one line of a shopping list.
pub data Purchase {
  good: Text,
  // What one unit sold for this week, in cents.
  price: Price,
  // The number of units that the household paid for.
  bought: Size,
  // The number of units that it wanted and went without.
  given_up: Size,
}

pub fn full_cost(list: [Line]) -> Cents fails TooLarge {
  claim fails == (list.sum(line => line.quantity * line.price) > max_cents)
  claim if succeeds { result == list.sum(line => line.quantity * line.price) }

  var total: Cents = 0
  for line in list { total = to_cents(i128(line.quantity) * line.price + total) }
  total
}

pub spec fn spent_on(purchases: [Purchase]) -> Int {
  purchases.sum(purchase => purchase.bought * purchase.price)
}

// Nothing is bought that ranks below something given up.
pub spec fn drops_last_first(purchases: [Purchase]) -> Bool {
  every later in 0..purchases.size {
    every earlier in 0..later {
      purchases[earlier].given_up == 0 or purchases[later].bought == 0
    }
  }
}

// The change wouldn't pay for one more unit of the most important thing that was given up.
pub spec fn drops_no_more_than_needed(purchases: [Purchase], change: Int) -> Bool {
  every at in 0..purchases.size {
    if purchases[at].given_up > 0 and every earlier in 0..at { purchases[earlier].given_up == 0 } {
      change < purchases[at].price
    }
  }
}

pub data Trip { purchases: List<Purchase>, spent: Cents }

// Buys down the list, which has the most important line first, and stops at the first unit that
// the budget doesn't cover.
pub fn go_shopping(list: [Line], budget: Cents) -> Trip {
  claim result.purchases.size == list.size
  claim every at, purchase in result.purchases {
    purchase.good == list[at].good
      and purchase.price == list[at].price
      and purchase.bought + purchase.given_up == list[at].quantity
  }

  claim result.spent == spent_on(result.purchases) and result.spent <= budget
  claim drops_last_first(result.purchases)
  claim drops_no_more_than_needed(result.purchases, budget - result.spent)

  var purchases = List<Purchase>(), left = budget, has_run_out = false
  for line in list {
    bought = if has_run_out { 0 } else { min(line.quantity, left / line.price) }
    given_up = line.quantity - bought
    left -= bought * line.price
    if given_up > 0 { has_run_out = true }
    purchases.push(Purchase { good: line.good, price: line.price, bought, given_up })
  }

  Trip { purchases, spent: budget - left }
}
