// The rules of one round. Only this module sees the ranking until the round is over.
import ./melons { Comparison, Melon, Rank, Ranking, all_melons, fits, melon_count }
import ./odds
import ./refusal { Refusal }
import ./shopper { Purchase, Shopper, overhearing_price, starting_coins, thump_price }
import ./shuffle { shuffled }

part round_list_proof, round_proof

// The ranks that shoppers may want.
pub const middle_ranks: List<Rank> = [4, 5, 6, 7, 8, 9]

pub const max_shoppers = middle_ranks.size  // Each wants a different rank.

// A shopper's index in the order of play.
pub type Seat = Size

// What everyone sees of a thump.
pub data Thump { seat: Seat, first: Melon, second: Melon } where first != second

pub type Round {
  ranking: Ranking,
  pub readonly shoppers: List<Shopper>,
  pub readonly thumps: List<Thump> = [],
  pub readonly turn: Seat?,  // This is none once the round is over.
}
  // All that anyone has heard agrees with one ranking, which never changes.
  claim every shopper in @shoppers { fits(@ranking, shopper.heard) }
  claim every method { @ranking == old @ranking }

  // Only a thump changes the list of thumps.
  claim every method except [thump] { @thumps == old @thumps }

  // Whoever overhears a thump gets the answer that its thumper got.
  claim every thump in @thumps {
    thump.seat < @shoppers.size and @shoppers[thump.seat].heard.has(answer(@ranking, thump))
  }

  // No two shoppers want the same rank, or have bought the same melon.
  claim every i, a in @shoppers {
    every j, b in @shoppers {
      if i != j {
        a.wants != b.wants and not (a.status is :bought(purchase) and b.has_bought(purchase.melon))
      }
    }
  }

  // Every shopper keeps their seat and their wish.
  claim every method {
    @shoppers.size == old @shoppers.size and every seat, was in old @shoppers {
      @shoppers[seat].name == was.name and @shoppers[seat].wants == was.wants
    }
  }

  // Nobody pays or hears anything, except by a thump or an overhearing.
  claim every pub method except [thump, overhear, overhear_list] {
    every seat, was in old @shoppers {
      @shoppers[seat].coins == was.coins and @shoppers[seat].heard == was.heard
    }
  }

  // Nothing about a shopper changes once they've left, so they're judged by what they knew then.
  claim every method {
    every seat, was in old @shoppers { was.is_shopping() or @shoppers.get(seat) == was }
  }

  // The round never waits for somebody who has left, or ends while somebody is shopping.
  claim if @turn is some(seat) {
    seat < @shoppers.size and @shoppers[seat].is_shopping()
  } else {
    every shopper in @shoppers { not shopper.is_shopping() }
  }

pub data Hearing { comparison: Comparison, is_free: Bool }

// What came of one number in a list of thumps.
pub data Overheard { number: Int, hearing: Hearing }

pub fn paid_numbers(overheard: [Overheard]) -> List<Int> {
  overheard.filter(each => not each.hearing.is_free).map(each => each.number)
}

// Takes each shopper's name and wanted rank, in the order of play.
pub fn Round.new(ranking: Ranking, wishes: [(Text, Rank)]) -> Round {
  require wishes.size > 0
  require every j in 0..wishes.size {
    every i in 0..j { wishes[i].1 != wishes[j].1 }
  }

  claim result.ranking == ranking and result.thumps.is_empty() and result.turn == 0
  claim result.shoppers.size == wishes.size and every seat, shopper in result.shoppers {
    (shopper.name, shopper.wants) == wishes[seat]
      and shopper.is_shopping()
      and shopper.coins == starting_coins
      and shopper.heard.is_empty()
  }

  Round { ranking, shoppers: wishes.map(((name, wants)) => Shopper(name, wants)), turn: 0 }
}

// Draws the ranking, the wanted ranks and the order of play.
pub fn deal(names: [Text]) -> Round {
  require 1 <= names.size <= max_shoppers

  claim result.turn == 0 and result.thumps.is_empty() and every shopper in result.shoppers {
    shopper.is_shopping() and shopper.coins == starting_coins and shopper.heard.is_empty()
  }

  claim is_permutation(result.shoppers.map(shopper => shopper.name), names)

  // The ranking, the wishes and the order each have a shuffle of their own, so they're unrelated.
  claim shuffled.calls.size == 3
  claim any shuffled<Melon>(items) returned order {
    items == all_melons and result.ranking == order
  }

  claim any shuffled<Rank>(items) returned ranks {
    items == middle_ranks
      and every seat, shopper in result.shoppers { ranks.get(seat) == shopper.wants }
  }

  claim any shuffled<Text>(items) returned order {
    items == names and order == result.shoppers.map(shopper => shopper.name)
  }

  order = shuffled(names)
  ranks = shuffled(middle_ranks)
  Round(shuffled(all_melons), List.filled_by(order.size, seat => (order[seat], ranks[seat])))
}

pub fn Round.revealed_ranking(self) -> Ranking? {
  claim (result is none) == @shoppers.any(shopper => shopper.is_shopping())
  claim result is none or result == @ranking

  if @turn is none { @ranking } else { none }
}

pub fn Round.is_sold(self, melon: Melon) -> Bool {
  @shoppers.any(shopper => shopper.has_bought(melon))
}

pub fn Round.unsold(self) -> List<Melon> {
  claim lists_unsold(result, @shoppers)

  all_melons.filter(melon => not @is_sold(melon))
}

// If the shopper could have worked the answer out, this only reminds them, and the turn stays
// theirs.
pub fn Round.thump(edit self, seat: Seat, first: Melon, second: Melon) -> Hearing fails Refusal {
  require seat < @shoppers.size
  claim succeeds
    == (old @turn == seat
      and first != second
      and not (old self).is_sold(first)
      and not (old self).is_sold(second)
      and can_afford(old @shoppers[seat], melons.compare(@ranking, first, second), thump_price))
  claim if fails { self == old self }
  claim if succeeds {
    result.comparison == melons.compare(@ranking, first, second)
      and is_fair(old self, self, seat, result, thump_price)
  }

  claim if succeeds and not result.is_free {
    @thumps == old @thumps + [Thump { seat, first, second }] and has_passed_turn(self, seat)
  }

  claim if succeeds and is_news(old @shoppers[seat], first, second) { not result.is_free }

  @check_turn(seat)
  if first == second { fail Refusal.same_melon }
  if @is_sold(first) or @is_sold(second) { fail Refusal.sold }

  thump = Thump { seat, first, second }
  hearing = @listen(seat, thump, thump_price)
  if not hearing.is_free {
    @thumps.push(thump)
    @turn = next_turn(@shoppers, seat)
  }

  hearing
}

// Thumps are numbered from 1. Overhearing doesn't take a turn.
pub fn Round.overhear(edit self, seat: Seat, number: Int) -> Hearing fails Refusal {
  require seat < @shoppers.size
  claim succeeds
    == ((old @shoppers)[seat].is_shopping()
      and 1 <= number <= @thumps.size
      and can_afford(old @shoppers[seat], answer(@ranking, @thumps[number - 1]), overhearing_price))
  claim if succeeds { @turn == old @turn } else { self == old self }
  claim if succeeds {
    result.comparison == answer(@ranking, @thumps[number - 1])
      and is_fair(old self, self, seat, result, overhearing_price)
  }

  claim if succeeds
      and is_news(old @shoppers[seat], @thumps[number - 1].first, @thumps[number - 1].second) {
    not result.is_free
  }

  if not @shoppers[seat].is_shopping() { fail Refusal.not_shopping }
  if not 1 <= number <= @thumps.size { fail Refusal.no_such_thump }
  @listen(seat, @thumps[number - 1], overhearing_price)
}

// Overhears each thump in turn, or else none. One that follows from those before it is free.
pub fn Round.overhear_list(edit self, seat: Seat, numbers: [Int]) -> List<Overheard> fails Refusal {
  require seat < @shoppers.size
  spec was = (old @shoppers)[seat]
  claim succeeds == can_overhear(was, @thumps, numbers)
  claim if fails refusal {
    self == old self and refusal == why_refused(was, @thumps, numbers)
  }

  claim if succeeds {
    result.size == numbers.size
      and has_answered(self, seat, numbers, result)
      and is_priced_fairly(was.heard, result)
      and has_paid_for(old self, self, seat, result)
  }

  // A coin for each is always enough.
  claim if was.is_shopping()
      and are_listed(@thumps, numbers)
      and was.coins >= overhearing_price * numbers.size {
    succeeds
  }

  @check_list(seat, numbers)
  var overheard = List<Overheard>()
  for at, number in numbers {
    invariant overheard.size == at and @thumps == old @thumps and @ranking == old @ranking

    // What the function claims of the whole list holds of the part that's been heard.
    invariant has_answered(self, seat, numbers, overheard)
      and is_priced_fairly(was.heard, overheard)
      and has_paid_for(old self, self, seat, overheard)

    invariant was.coins - @shoppers[seat].coins
      <= overhearing_price * open_pairs_among(was, @thumps, numbers, at)

    asked = @thumps[number - 1]

    // The coins can't run out partway.
    spec so_far = @shoppers[seat].heard
    proof more_have_no_fewer(was, @thumps, numbers, at + 1, numbers.size)
    proof nothing_is_forgotten(was.heard, news(overheard))
    proof deductions_are_true(self, seat)
    prove is_open_pair(was, @thumps, numbers, at)
      or not is_news(@shoppers[seat], asked.first, asked.second)
    hearing = @listen(seat, asked, overhearing_price)
    proof nothing_is_forgotten(so_far, [hearing.comparison])
    overheard.push(Overheard { number, hearing })
  }

  overheard
}

// This can't go by the real bill, which depends on the answers. A refusal would then give
// something away for nothing.
fn Round.check_list(self, seat: Seat, numbers: [Int]) fails Refusal {
  require seat < @shoppers.size
  claim succeeds == can_overhear(@shoppers[seat], @thumps, numbers)
  claim if fails refusal { refusal == why_refused(@shoppers[seat], @thumps, numbers) }

  own = @shoppers[seat]
  if not own.is_shopping() { fail Refusal.not_shopping }
  if not numbers.all(number => 1 <= number <= @thumps.size) { fail Refusal.no_such_thump }
  needed = overhearing_price * count_open_pairs(own, @thumps, numbers)
  if own.coins >= needed { return }
  if own.coins == 0 { fail Refusal.too_poor }  // A shorter list wouldn't help.
  fail Refusal.list_too_dear(needed, own.coins)
}

// How many different pairs of melons there are that the shopper can't yet compare.
fn count_open_pairs(own: Shopper, thumps: [Thump], numbers: [Int]) -> Int {
  proved require are_listed(thumps, numbers)
  claim result == open_pairs_among(own, thumps, numbers, numbers.size)

  var count = 0
  for at, number in numbers {
    invariant count == open_pairs_among(own, thumps, numbers, at)

    thump = thumps[number - 1]
    is_repeat = numbers[..at].any(earlier => is_same_pair(thumps[earlier - 1], thump))
    if not is_repeat and own.deduce(thump.first, thump.second) is none { count += 1 }
  }

  count
}

fn is_same_pair(a: Thump, b: Thump) -> Bool {
  (a.first, a.second) == (b.first, b.second) or (a.first, a.second) == (b.second, b.first)
}

pub fn Round.buy(edit self, seat: Seat, melon: Melon) fails Refusal {
  require seat < @shoppers.size
  claim succeeds == (old @turn == seat and not (old self).is_sold(melon))
  claim if fails { self == old self }
  claim if succeeds {
    changes_only(old self, self, seat) and has_passed_turn(self, seat)
  }

  claim if succeeds {
    @shoppers[seat].status is :bought(purchase)
      and purchase.melon == melon
      and lists_unsold(purchase.choices, old @shoppers)
  }

  @check_turn(seat)
  if @is_sold(melon) { fail Refusal.sold }
  @shoppers[seat].status = :bought(Purchase { melon, choices: @unsold() })
  @turn = next_turn(@shoppers, seat)
}

pub fn Round.skip_turn(edit self) {
  claim @shoppers == old @shoppers
  claim if old @turn is some(seat) { has_passed_turn(self, seat) }

  if @turn is some(seat) { @turn = next_turn(@shoppers, seat) }
}

// The shopper leaves with no melon. One who has already bought keeps theirs.
pub fn Round.send_home(edit self, seat: Seat) {
  require seat < @shoppers.size
  claim if (old @shoppers)[seat].is_shopping() { @shoppers[seat].status is :went_home }
  claim changes_only(old self, self, seat)
  claim if old @turn == seat { has_passed_turn(self, seat) } else { @turn == old @turn }

  if not @shoppers[seat].is_shopping() { return }
  @shoppers[seat].status = :went_home
  if @turn == seat { @turn = next_turn(@shoppers, seat) }
}

fn Round.check_turn(self, seat: Seat) fails Refusal {
  if not @shoppers[seat].is_shopping() { fail Refusal.not_shopping }
  if @turn != seat { fail Refusal.not_your_turn }
}

fn Round.listen(edit self, seat: Seat, thump: Thump, price: Int) -> Hearing fails Refusal {
  require seat < @shoppers.size, @shoppers[seat].is_shopping()

  comparison = answer(@ranking, thump)
  proof odds.what_is_true_is_possible(@ranking, @shoppers[seat].heard + [comparison])
  match @shoppers[seat].pay_to_hear(comparison, price) {
    :paid => Hearing { comparison, is_free: false }
    :already_known => Hearing { comparison, is_free: true }
    :too_poor => fail Refusal.too_poor
  }
}

fn answer(ranking: Ranking, thump: Thump) -> Comparison {
  melons.compare(ranking, thump.first, thump.second)
}

fn next_turn(shoppers: [Shopper], after: Seat) -> Seat? {
  later = shoppers[after + 1..].find_where(shopper => shopper.is_shopping())
  if later is some(skipped) { return after + 1 + skipped }
  shoppers.find_where(shopper => shopper.is_shopping())
}
