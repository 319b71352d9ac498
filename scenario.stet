// What the caller invents: the households, shops and contracts, as they are at the opening.

import ./rules/amounts { Cents, Price }
import ./rules/calendar { Calendar }
import ./rules/contracts { Contract }
import ./rules/parties { Party }
import ./rules/price_index { IndexSchedule }
import ./rules/pricing { Share }
import ./rules/shopping { Quantity }

// A town as it is at the opening, which is week 0. All money is in whole cents.
pub data Scenario {
  // There has to be at least one. Their shopping lists make up the index's basket.
  households: List<Household>,
  shops: List<Shop>,
  // A household that can't pay all its bills pays them in this order. List what one household pays
  // another above the bills that depend on it, or those are paid a week late.
  contracts: List<Contract>,
  // When prices are measured, and how late each figure is published.
  index: IndexSchedule,
}

pub data Household {
  // Contracts refer to it by this name, which no other household may have.
  name: Text,
  // The cash that it has at the opening, in cents.
  savings: Cents,
  // What it wants each week, with the most important first. A good may be listed more than once,
  // such as four loaves at the top and three more at the bottom.
  shopping_list: List<Need>,
}

// One line of a shopping list.
pub data Need {
  // The name of a good that some shop sells.
  good: Text,
  // The number of units that the household wants each week.
  quantity: Quantity,
}

pub data Shop {
  // Contracts refer to it by this name, which no other shop may have.
  name: Text,
  goods: List<Good>,
  // The only weeks in which it can change its prices.
  reviews: Calendar,
  // The percentage of its opening margin that a good has to keep, or else be repriced. A margin is
  // the share of the price that's left after the cost. At 75, a margin of 20% is thin below 15%.
  thin_below: Share,
  // What it sells in a usual week at its opening prices, in cents, to all its customers and not
  // only these households. Its wages and rent are spread over that.
  usual_sales: Price,
}

pub data Good {
  // No other good may have this name, even in another shop.
  name: Text,
  // What one unit sells for at the opening, in cents. It can't be less than the unit's cost.
  price: Price,
  // The cents that the shop pays for one unit at the opening, before wages and rent.
  supply_cost: Cents,
}

// Why a scenario was refused.
pub type BadScenario =
  | no_households
  | duplicate_household(Text)
  | duplicate_shop(Text)
  | duplicate_good(Text)
  | empty_shopping_list(Text)
  | unknown_good(household: Text, good: Text)
  | unknown_party(contract: Text, party: Text)
  | pays_itself(Text)
  // The contract's paydays are over 52 weeks apart, or their first week is greater than their
  // spacing.
  | bad_paydays(Text)
  // The good opens at a loss, so it has no margin for its shop to defend.
  | priced_below_cost(good: Text, cost: Cents)
  // Some total would be over a trillion pesos.
  | too_large

BadScenario is Shown {
  fn text(self) -> Text {
    match self {
      :no_households => "there are no households, so the price index has nothing to measure"
      :duplicate_household(name) => "two households are called {name}"
      :duplicate_shop(name) => "two shops are called {name}"
      :duplicate_good(name) => "two goods are called {name}"
      :empty_shopping_list(household) => "{household} has an empty shopping list"
      :unknown_good(household, good) => "{household} wants {good}, which no shop sells"
      :unknown_party(contract, party) => "{contract} names the unknown {party}"
      :pays_itself(contract) => "{contract} has the same payer and payee"
      :bad_paydays(contract) =>
        "{contract} needs paydays 1 to 52 weeks apart, and a first one within that many weeks"
      :priced_below_cost(good, cost) => "{good} is priced below its cost of {cost} cents"
      :too_large => "an amount would be over a trillion pesos"
    }
  }
}

// Checks that every name means exactly one thing, that every household wants something, and that
// every contract's paydays are allowed.
pub fn Scenario.check(self) fails BadScenario {
  claim succeeds == @fits_together()
  claim if fails BadScenario(problem) { @has_problem(problem) }

  if @households.is_empty() { fail :no_households }

  var parties = Set<Party>(), goods = Set<Text>()
  for at, shop in @shops {
    invariant goods.keys() == goods_sold_by(@shops[..at])
    invariant has_no_repeats(@shops[..at].map(done => done.name))
    invariant every party: Party { parties.has(party) == is_among(party, @shops[..at], []) }

    if not parties.add(:shop(shop.name)) { fail :duplicate_shop(shop.name) }
    for line, good in shop.goods {
      invariant goods.keys() == goods_sold_by(@shops[..at]) + names_of(shop.goods[..line])

      // The names so far are the start of the whole list, so a name that's among them is a repeat.
      prove goods_sold_by(@shops)
        == goods_sold_by(@shops[..at]) + names_of(shop.goods) + goods_sold_by(@shops[at + 1..])
      prove goods_sold_by(@shops)[goods.size] == good.name
      prove every earlier, name in goods.keys() { goods_sold_by(@shops)[earlier] == name }
      if not goods.add(good.name) { fail :duplicate_good(good.name) }
    }
  }

  for at, household in @households {
    invariant has_distinct_names(@households[..at])
    invariant every done in @households[..at] { done.wants_some_of(goods_sold_by(@shops)) }
    invariant every party: Party {
      parties.has(party) == is_among(party, @shops, @households[..at])
    }

    name = household.name
    if not parties.add(:household(name)) { fail :duplicate_household(name) }
    if household.shopping_list.is_empty() { fail :empty_shopping_list(name) }
    for need in household.shopping_list {
      if not goods.has(need.good) { fail :unknown_good(name, need.good) }
    }
  }

  for at, contract in @contracts {
    invariant every done in @contracts[..at] { @has_parties_of(done) and done.has_valid_paydays() }

    check_party(contract, contract.payer, parties)
    check_party(contract, contract.payee, parties)
    if contract.payer == contract.payee { fail :pays_itself(contract.name) }
    if not contract.has_valid_paydays() { fail :bad_paydays(contract.name) }
  }
}

fn check_party(contract: Contract, party: Party, known: Set<Party>) fails BadScenario {
  if known.has(party) { return }
  match party {
    :household(name) => fail :unknown_party(contract.name, "household {name}")
    :shop(name) => fail :unknown_party(contract.name, "shop {name}")
    :outside => {}
  }
}

// Every name means exactly one thing, every household wants something that's on sale, and every
// contract is between two different parties and has paydays that are allowed.
pub spec fn Scenario.fits_together(self) -> Bool {
  not @households.is_empty()
    and has_distinct_names(@households)
    and has_no_repeats(@shops.map(shop => shop.name))
    and has_no_repeats(goods_sold_by(@shops))
    and @households.all(household => household.wants_some_of(goods_sold_by(@shops)))
    and every contract in @contracts { @has_parties_of(contract) and contract.has_valid_paydays() }
}

// What the refusal says is true of the scenario.
pub spec fn Scenario.has_problem(self, problem: BadScenario) -> Bool {
  match problem {
    :no_households => @households.is_empty()
    :duplicate_household(name) => is_repeated(name, @households.map(household => household.name))
    :duplicate_shop(name) => is_repeated(name, @shops.map(shop => shop.name))
    :duplicate_good(name) => is_repeated(name, goods_sold_by(@shops))
    :empty_shopping_list(name) => any household in @households {
      household.name == name and household.shopping_list.is_empty()
    }
    :unknown_good(name, good) => not goods_sold_by(@shops).has(good)
      and any household in @households {
        household.name == name and household.shopping_list.any(need => need.good == good)
      }
    :unknown_party(name, _) => any contract in @contracts {
      contract.name == name and not (@knows(contract.payer) and @knows(contract.payee))
    }
    :pays_itself(name) => any contract in @contracts {
      contract.name == name and contract.payer == contract.payee
    }
    :bad_paydays(name) => any contract in @contracts {
      contract.name == name and not contract.has_valid_paydays()
    }
    :priced_below_cost(name, cost) => any shop in @shops {
      any good in shop.goods {
        good.name == name
          and cost > good.price
          and cost == shop.cost_of(good, @bills_in_cents(:shop(shop.name)))
      }
    }
    // Only the tests say when a scenario is too large.
    :too_large => true
  }
}

// The good's supplies, and its share of the shop's bills rounded up to a cent.
pub spec fn Shop.cost_of(self, good: Good, bill_cents: Int) -> Int {
  good.supply_cost + (bill_cents * good.price + @usual_sales - 1) / @usual_sales
}

// The total of the weekly amounts that the party pays at the opening.
pub spec fn Scenario.bills_in_cents(self, party: Party) -> Int {
  @contracts.sum(contract => if contract.payer == party { contract.amount } else { 0 })
}

spec fn is_repeated(name: Str, names: [Text]) -> Bool {
  any later in 0..names.size {
    any earlier in 0..later { names[earlier] == name and names[later] == name }
  }
}

pub spec fn Household.wants_some_of(self, goods: [Text]) -> Bool {
  not @shopping_list.is_empty() and every need in @shopping_list { goods.has(need.good) }
}

spec fn Scenario.has_parties_of(self, contract: Contract) -> Bool {
  Contract { payer, payee, .. } = contract
  payer != payee and @knows(payer) and @knows(payee)
}

spec fn Scenario.knows(self, party: Party) -> Bool {
  party is :outside or is_among(party, @shops, @households)
}

spec fn is_among(party: Party, shops: [Shop], households: [Household]) -> Bool {
  match party {
    :household(name) => households.any(household => household.name == name)
    :shop(name) => shops.any(shop => shop.name == name)
    :outside => false
  }
}

pub spec fn has_distinct_names(households: [Household]) -> Bool {
  has_no_repeats(households.map(household => household.name))
}

// The names of all the goods, shop by shop.
pub spec fn goods_sold_by(shops: [Shop]) -> [Text] { shops.flat_map(shop => names_of(shop.goods)) }

pub spec fn names_of(goods: [Good]) -> [Text] { goods.map(good => good.name) }

pub spec fn has_no_repeats(names: [Text]) -> Bool {
  every later in 0..names.size {
    every earlier in 0..later { names[earlier] != names[later] }
  }
}
