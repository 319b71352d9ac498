import ./tests/towns { small_town }

test "the small town is accepted" { small_town().check() }

test "a town needs a household, and a household needs a list" {
  var town = small_town()
  town.households[0].shopping_list.clear()
  expect town.check() fails :empty_shopping_list("Ana")
  town.households.clear()
  expect town.check() fails :no_households
}

test "a name can't be used twice" {
  var town = small_town()
  town.households.push(town.households[0])
  expect town.check() fails :duplicate_household("Ana")
  town.shops.push(town.shops[0])
  expect town.check() fails :duplicate_shop("bakery")
  town.shops[1].name = "market"
  expect town.check() fails :duplicate_good("bread")
}

test "a list can only name goods that are on sale" {
  var town = small_town()
  town.households[0].shopping_list[1].good = "beef"
  expect town.check() fails :unknown_good("Ana", "beef")
}

test "a contract is between two different parties that exist" {
  var town = small_town()
  town.contracts[1].payee = :household("Ana")
  expect town.check() fails :pays_itself("rent")
  town.contracts[1].payee = :household("bakery")
  expect town.check() fails :unknown_party("rent", "household bakery")
  town.contracts[0].payer = :shop("Ana")
  expect town.check() fails :unknown_party("wage", "shop Ana")
}
