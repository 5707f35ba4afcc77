// What it means to overhear a list of thumps, in terms that the round's claims can use.
part of round

// These two aren't given the ranking, so a refusal can't give any of it away.
pub spec fn can_overhear(own: Shopper, thumps: [Thump], numbers: [Int]) -> Bool {
  own.is_shopping()
    and are_listed(thumps, numbers)
    and own.coins >= overhearing_price * open_pairs_among(own, thumps, numbers, numbers.size)
}

pub spec fn why_refused(own: Shopper, thumps: [Thump], numbers: [Int]) -> Refusal {
  if not own.is_shopping() { return :not_shopping }
  if not are_listed(thumps, numbers) { return :no_such_thump }
  if own.coins == 0 { return :too_poor }
  :list_too_dear(
    overhearing_price * open_pairs_among(own, thumps, numbers, numbers.size),
    own.coins,
  )
}

spec fn are_listed(thumps: [Thump], numbers: [Int]) -> Bool {
  every number in numbers { 1 <= number <= thumps.size }
}

// How many of the first `count` numbers ask about a new pair, which the shopper can't yet compare.
spec fn open_pairs_among(own: Shopper, thumps: [Thump], numbers: [Int], count: Int) -> Int {
  claim 0 <= result <= max(count, 0)

  if count <= 0 { return 0 }
  open_pairs_among(own, thumps, numbers, count - 1)
    + Int(is_open_pair(own, thumps, numbers, count - 1))
}

spec fn is_open_pair(own: Shopper, thumps: [Thump], numbers: [Int], at: Int) -> Bool {
  number = numbers.get(at) else return false
  thump = thumps.get(number - 1) else return false
  is_news(own, thump.first, thump.second) and not any before in 0..at {
    thumps.get(numbers[before] - 1) is some(earlier)
      and (earlier.first == thump.first or earlier.first == thump.second)
      and (earlier.second == thump.first or earlier.second == thump.second)
  }
}

proof fn more_have_no_fewer(
  own: Shopper,
  thumps: [Thump],
  numbers: [Int],
  some_count: Int,
  count: Int,
) {
  require some_count <= count
  claim open_pairs_among(own, thumps, numbers, some_count)
    <= open_pairs_among(own, thumps, numbers, count)
  decreases count - some_count

  if some_count < count {
    more_have_no_fewer(own, thumps, numbers, some_count, count - 1)
  }
}

spec fn news(overheard: [Overheard]) -> [Comparison] {
  overheard.filter(each => not each.hearing.is_free).map(each => each.hearing.comparison)
}

// Each is free exactly when it follows from what was heard by then.
spec fn is_priced_fairly(heard: [Comparison], overheard: [Overheard]) -> Bool {
  every at, each in overheard {
    each.hearing.is_free == odds.implies(heard + news(overheard[..at]), each.hearing.comparison)
  }
}

// The shopper pays for the news and remembers it, and nothing else changes.
spec fn has_paid_for(before: Round, after: Round, seat: Seat, overheard: [Overheard]) -> Bool {
  was = before.shoppers.get(seat) else return false
  now = after.shoppers.get(seat) else return false
  now.coins == was.coins - overhearing_price * overheard.count(each => not each.hearing.is_free)
    and now.heard == was.heard + news(overheard)
    and now.is_shopping()
    and after.turn == before.turn
    and changes_only(before, after, seat)
}

// Each number has its thump's true answer, which now follows from what the shopper has heard.
pub spec fn has_answered(round: Round, seat: Seat, numbers: [Int], overheard: [Overheard]) -> Bool {
  own = round.shoppers.get(seat) else return false
  every at, each in overheard {
    numbers.get(at) == each.number
      and round.thumps.get(each.number - 1) is some(thump)
      and is_answer(each.hearing.comparison, round.ranking, thump)
      and odds.implies(own.heard, each.hearing.comparison)
  }
}

spec fn is_answer(comparison: Comparison, ranking: Ranking, thump: Thump) -> Bool {
  Comparison { riper, greener } = comparison
  ((riper, greener) == (thump.first, thump.second)
      or (greener, riper) == (thump.first, thump.second))
    and fits(ranking, [comparison])
    and not fits(ranking, [Comparison { riper: greener, greener: riper }])
}

proof fn nothing_is_forgotten(heard: [Comparison], more: [Comparison]) {
  claim every comparison: Comparison {
    if odds.implies(heard, comparison) or more.has(comparison) {
      odds.implies(heard + more, comparison)
    }
  }
}
