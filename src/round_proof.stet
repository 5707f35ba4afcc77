// The terms that the round's claims use. Those about lists are in round_list_proof.stet.
part of round

spec fn lists_unsold(listed: [Melon], shoppers: [Shopper]) -> Bool {
  every melon in 0..melon_count {
    listed.has(melon) != any shopper in shoppers {
      shopper.status is :bought(purchase) and purchase.melon == melon
    }
  }
}

// Whether neither way of comparing two melons follows from what the shopper has heard.
pub spec fn is_news(shopper: Shopper, a: Melon, b: Melon) -> Bool {
  a != b
    and not odds.implies(shopper.heard, Comparison { riper: a, greener: b })
    and not odds.implies(shopper.heard, Comparison { riper: b, greener: a })
}

spec fn can_afford(shopper: Shopper, comparison: Comparison, price: Int) -> Bool {
  shopper.coins >= price or odds.implies(shopper.heard, comparison)
}

// What already follows changes nothing. News is remembered, and only its hearer pays for it.
spec fn is_fair(before: Round, after: Round, seat: Seat, hearing: Hearing, price: Int) -> Bool {
  was = before.shoppers.get(seat) else return false
  now = after.shoppers.get(seat) else return false
  if odds.implies(was.heard, hearing.comparison) { return hearing.is_free and after == before }
  not hearing.is_free
    and now.coins == was.coins - price
    and now.heard == was.heard + [hearing.comparison]
    and now.is_shopping()
    and changes_only(before, after, seat)
}

spec fn changes_only(before: Round, after: Round, seat: Seat) -> Bool {
  every other, was in before.shoppers { other == seat or after.shoppers.get(other) == was }
}

// Whether the turn is with the first shopper after this seat, going round, who's still shopping.
pub spec fn has_passed_turn(round: Round, seat: Seat) -> Bool {
  every other, shopper in round.shoppers {
    if shopper.is_shopping() {
      round.turn is some(next) and seats_along(round, seat, next) <= seats_along(round, seat, other)
    }
  }
}

spec fn seats_along(round: Round, from: Int, to: Int) -> Int {
  if to > from { to - from } else { to - from + round.shoppers.size }
}

pub spec fn deduces_truly(round: Round, seat: Seat) -> Bool {
  own = round.shoppers.get(seat) else return false
  every comparison: Comparison {
    if odds.implies(own.heard, comparison) { fits(round.ranking, [comparison]) }
  }
}

// Whatever a shopper could work out is true, so a free answer gives nothing away.
pub proof fn deductions_are_true(round: Round, seat: Seat) {
  require seat < round.shoppers.size
  claim deduces_truly(round, seat)

  odds.what_follows_is_true(round.ranking, round.shoppers[seat].heard)
}
