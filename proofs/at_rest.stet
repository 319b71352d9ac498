// Why a quiet week leaves the economy at rest, and isn't refused while the money is within the
// limit. A week is quiet if the economy begins it at rest and there's no shock.

part of economy

// Given the market after its review, this says what each later stage needs.
proof fn quiet_week_gives_no_reason_to_move(before: Economy, shocks: [Shock], after: Market) {
  require after.goods.keys() == before.market.goods.keys()
  require after.takes_shocks(before.market, shocks)
  require after.reprices_thin_margins(before.market, before.index.this_week(), before.contracts)

  spec is_quiet = before.is_at_rest() and shocks.is_empty()

  claim if is_quiet { after.is_at_rest(before.contracts) }
  claim if is_quiet {
    before.index.latest_figure(opening_level).level == opening_level
  }

  claim if is_quiet {
    every _, listing in after.goods {
      listing.rounded_cost(bills_in_cents(:shop(listing.shop), before.contracts)) <= max_cents
    }
  } by {
    unraised_bills_are_whole(before.contracts)
  }

  claim if is_quiet and before.has_room() {
    max(after.basket(before.households), after.opening_basket(before.households)) <= max_cents
      and before.ledger.has_room_for(before.contracts, before.households, after)
  } by {
    room_stays(before, after)
  }

  claim if is_quiet and before.has_room() {
    every party: Party { bills_in_cents(party, before.contracts) <= max_cents }
  }
}

// While every good is at its opening price, a week has the room that it began with.
proof fn room_stays(before: Economy, after: Market) {
  require before.is_at_rest() and before.has_room()
  require after.goods.keys() == before.market.goods.keys()
  require every name, listing in after.goods {
    listing.price == listing.opening_price
      and before.market.goods.get(name)?.opening_price == listing.opening_price
  }

  claim max(after.basket(before.households), after.opening_basket(before.households)) <= max_cents
  claim before.ledger.has_room_for(before.contracts, before.households, after)

  prove after.has_prices_of(before.market)
  prove every name: Text {
    after.goods.get(name)?.opening_price == after.goods.get(name)?.price
  }

  prove after.basket(before.households) == before.market.basket(before.households)
  prove after.opening_basket(before.households) == after.basket(before.households)
}
