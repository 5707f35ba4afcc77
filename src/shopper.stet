// One shopper's purse, and what they've heard.
import ./melons { Comparison, Melon, Rank, all_melons }
import ./odds

pub const starting_coins = 30
pub const thump_price = 2
pub const overhearing_price = 1

type Price = Int where overhearing_price <= it <= thump_price

// `choices` are the melons that were on the stall at the time.
pub data Purchase { melon: Melon, choices: List<Melon> }

pub type Status = shopping | bought(Purchase) | went_home

pub type Shopper {
  pub readonly name: Text,
  pub readonly wants: Rank,
  pub readonly coins: Int = starting_coins,
  pub readonly heard: List<Comparison> = [],
  pub status: Status = :shopping,
}
  claim odds.is_possible(@heard)

  // Coins only go on comparisons, and each of those was news when it was heard.
  claim 0 <= @coins <= starting_coins
  claim starting_coins - @coins <= thump_price * @heard.size
  claim every at, comparison in @heard { not odds.implies(@heard[..at], comparison) }

pub fn Shopper.new(name: Str, wants: Rank) -> Shopper {
  proof odds.what_is_true_is_possible(all_melons, [])
  Shopper { name, wants }
}

// What everyone can see of a shopper.
pub data Standing { name: Text, coins: Int, status: Status }

pub fn Shopper.standing(self) -> Standing {
  Standing { name: @name, coins: @coins, status: @status }
}

pub fn Shopper.is_shopping(self) -> Bool { @status is :shopping }

pub fn Shopper.has_bought(self, melon: Melon) -> Bool {
  @status is :bought(purchase) and purchase.melon == melon
}

// How two melons compare, if that follows from what the shopper has heard.
pub fn Shopper.deduce(self, first: Melon, second: Melon) -> Comparison? {
  require first != second

  spec one_way = Comparison { riper: first, greener: second }
  spec other_way = Comparison { riper: second, greener: first }
  claim if result is some(known) {
    (known == one_way or known == other_way) and odds.implies(@heard, known)
  } else {
    not odds.implies(@heard, one_way) and not odds.implies(@heard, other_way)
  }

  ways = [
    Comparison { riper: first, greener: second },
    Comparison { riper: second, greener: first },
  ]
  ways.first_where(way => odds.follows(@heard, way))
}

pub type Charge = paid | already_known | too_poor

pub fn Shopper.pay_to_hear(edit self, comparison: Comparison, price: Price) -> Charge {
  require comparison.riper != comparison.greener
  proved require odds.is_possible(@heard + [comparison])
  claim (result is :already_known) == odds.implies(old @heard, comparison)
  claim if result is :too_poor { @coins < price }
  claim if result is :paid {
    @coins == old @coins - price and @heard == old @heard + [comparison]
  } else {
    self == old self
  }

  if odds.follows(@heard, comparison) { return :already_known }
  if @coins < price { return :too_poor }
  @coins -= price
  @heard.push(comparison)
  :paid
}
