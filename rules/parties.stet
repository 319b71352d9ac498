// Those who pay and are paid, and totals of money for each of them.

import ./amounts { Cents, TooLarge, max_cents, to_cents }

// One side of a contract. Households and shops are given by name.
pub type Party =
  | household(Text)
  | shop(Text)
  // Anyone who isn't simulated, such as the state or an absent landlord.
  | outside

// A total for every party, which starts at zero.
pub type Totals { amounts: Map<Party, Cents> }

pub fn Totals.new() -> Totals {
  claim every party: Party { result.of(party) == 0 }

  Totals { amounts: Map() }
}

pub fn Totals.of(self, party: Party) -> Cents { @amounts.get(party) else 0 }

pub fn Totals.add(edit self, party: Party, amount: Cents) fails TooLarge {
  claim fails == ((old self).of(party) + amount > max_cents)
  claim if succeeds { @of(party) == (old self).of(party) + amount }
  claim every other: Party { other == party or @of(other) == (old self).of(other) }

  @amounts[party] = to_cents(@of(party) + amount)
}
