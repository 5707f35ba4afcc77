// Why counting by sets gives the same numbers as going through the rankings one by one.
part of odds

// Every order of a set's melons whose ripest melon's number is below `limit`.
spec fn orders(set: MelonSet, limit: Int) -> [List<Melon>] {
  decreases (set, limit)
  claim every order in result { arranges(order, set) }

  if set == 0 { return [[]] }
  if not 1 <= limit <= melon_count { return [] }
  last = Melon(limit - 1)
  if not has(set, last) { return orders(set, last) }
  orders(set, last) + ending_in(orders(without(set, last), melon_count), last)
}

spec fn ending_in(starts: [List<Melon>], last: Melon) -> [List<Melon>] {
  starts.map(start => start + [last])
}

// Whether an order holds each of a set's melons once.
spec fn arranges(order: [Melon], set: MelonSet) -> Bool {
  last = order.last() else return set == 0
  has(set, last) and arranges(order[..order.size - 1], without(set, last))
}

proof fn arranges_means(order: [Melon], set: MelonSet) {
  claim arranges(order, set)
    == (order.size == size_of(set)
      and has_no_repeats(order)
      and every melon in order { has(set, melon) })
  claim if arranges(order, set) {
    every melon in 0..melon_count { has(set, melon) == order.has(melon) }
  }

  if order.last() is some(last) { arranges_means(order[..order.size - 1], without(set, last)) }
}

proof fn copies_ending_in(starts: [List<Melon>], last: Melon, order: List<Melon>) {
  claim ending_in(starts, last).count_of(order)
    == if order.last() == last { starts.count_of(order[..order.size - 1]) } else { 0 }

  if starts.size > 0 { copies_ending_in(starts[..starts.size - 1], last, order) }
}

proof fn listed_once(set: MelonSet, limit: Int, order: List<Melon>) {
  require 0 <= limit <= melon_count
  decreases (set, limit)
  claim orders(set, limit).count_of(order)
    == Int(arranges(order, set) and (order.size == 0 or order[order.size - 1] < limit))

  if set != 0 and limit > 0 {
    last = Melon(limit - 1)
    listed_once(set, last, order)
    if has(set, last) {
      copies_ending_in(orders(without(set, last), melon_count), last, order)
      if order.size > 0 {
        listed_once(without(set, last), melon_count, order[..order.size - 1])
      }
    }
  }
}

// Adding one melon to the ripe end.

spec fn records(riper: RiperSets, heard: [Comparison]) -> Bool {
  every greener in 0..melon_count {
    every other in 0..melon_count {
      has(riper[greener], other) == heard.has(Comparison { riper: other, greener })
    }
  }
}

spec fn fitting(heard: [Comparison], set: MelonSet, limit: Int) -> Int {
  orders(set, limit).count(order => fits(order, heard))
}

// As `fitting`, for the orders that have `melon` at index `at`.
spec fn placing(heard: [Comparison], set: MelonSet, limit: Int, melon: Melon, at: Int) -> Int {
  orders(set, limit).count(order => fits(order, heard) and order.get(at) == melon)
}

proof fn counts_ending_in(
  heard: [Comparison],
  riper: RiperSets,
  set: MelonSet,
  last: Melon,
  starts: [List<Melon>],
  melon: Melon,
  at: Int,
) {
  require records(riper, heard), has(set, last)
  require every start in starts { arranges(start, without(set, last)) }
  claim ending_in(starts, last).count(order => fits(order, heard))
    == if can_be_ripest(riper, set, last) { starts.count(order => fits(order, heard)) } else { 0 }
  claim ending_in(starts, last).count(order => fits(order, heard) and order.get(at) == melon)
    == if not can_be_ripest(riper, set, last) {
      0
    } else if melon == last and at == size_of(without(set, last)) {
      starts.count(order => fits(order, heard) and order.get(at) == melon)
        + starts.count(order => fits(order, heard))
    } else {
      starts.count(order => fits(order, heard) and order.get(at) == melon)
    }

  if starts.last() is some(start) {
    earlier = starts[..starts.size - 1]
    counts_ending_in(heard, riper, set, last, earlier, melon, at)
    prove start.size == size_of(without(set, last)) by { arranges_means(start, without(set, last)) }

    // The heart of it: whether `last` may come next depends on the set, and not on its order.
    prove fits(start + [last], heard) == (fits(start, heard) and can_be_ripest(riper, set, last))
  }
}

proof fn fitting_step(heard: [Comparison], riper: RiperSets, set: MelonSet, last: Melon) {
  require records(riper, heard)
  claim fitting(heard, set, last + 1)
    == fitting(heard, set, last)
      + if can_be_ripest(riper, set, last) {
        fitting(heard, without(set, last), melon_count)
      } else {
        0
      }

  if has(set, last) {
    counts_ending_in(heard, riper, set, last, orders(without(set, last), melon_count), 0, 0)
  }
}

proof fn placing_step(
  heard: [Comparison],
  riper: RiperSets,
  set: MelonSet,
  last: Melon,
  melon: Melon,
  at: Int,
) {
  require records(riper, heard)

  spec rest = without(set, last)
  claim placing(heard, set, last + 1, melon, at)
    == placing(heard, set, last, melon, at)
      + if not can_be_ripest(riper, set, last) {
        0
      } else if melon == last and at == size_of(rest) {
        placing(heard, rest, melon_count, melon, at) + fitting(heard, rest, melon_count)
      } else {
        placing(heard, rest, melon_count, melon, at)
      }

  if has(set, last) {
    counts_ending_in(heard, riper, set, last, orders(rest, melon_count), melon, at)
  }
}

// The tally in `count`. Each ranking that has a melon at some index either is in `by_place`
// already, or is still pending, as an order of a set that's yet to be visited and one of that set's
// endings.

spec fn pending(heard: [Comparison], endings: [Int], below: Int, melon: Melon, at: Int) -> Int {
  if not 1 <= below <= min(endings.size, set_count) { return 0 }
  pending(heard, endings, below - 1, melon, at)
    + endings[below - 1] * placing(heard, below - 1, melon_count, melon, at)
}

spec fn is_tallied(heard: [Comparison], endings: [Int], places: PlaceCounts, below: Int) -> Bool {
  endings.size == set_count and every melon in 0..melon_count {
    every at in 0..melon_count {
      placing(heard, whole_stall, melon_count, melon, at)
        == places[melon][at] + pending(heard, endings, below, melon, at)
    }
  }
}

// What's pending partway through the visit to `set`, when the melons below `next` have been tried.
spec fn partly_pending(
  heard: [Comparison],
  endings: [Int],
  set: MelonSet,
  next: Int,
  melon: Melon,
  at: Int,
) -> Int {
  pending(heard, endings, set + 1, melon, at)
    - (endings.get(set) else 0) * placing(heard, set, next, melon, at)
}

spec fn is_partly_tallied(
  heard: [Comparison],
  endings: [Int],
  places: PlaceCounts,
  set: MelonSet,
  next: Int,
) -> Bool {
  endings.size == set_count and every melon in 0..melon_count {
    every at in 0..melon_count {
      placing(heard, whole_stall, melon_count, melon, at)
        == places[melon][at] + partly_pending(heard, endings, set, next, melon, at)
    }
  }
}

proof fn pending_grows(
  heard: [Comparison],
  endings: [Int],
  set: MelonSet,
  more: Int,
  below: Int,
  melon: Melon,
  at: Int,
) {
  require endings.size == set_count, 0 <= below <= set_count
  decreases below
  claim pending(heard, endings.with_item_at(set, endings[set] + more), below, melon, at)
    == pending(heard, endings, below, melon, at)
      + if set < below { more * placing(heard, set, melon_count, melon, at) } else { 0 }

  if below > 0 {
    pending_grows(heard, endings, set, more, below - 1, melon, at)
  }
}

proof fn tally_starts(heard: [Comparison], endings: [Int], places: PlaceCounts) {
  require endings.size == set_count,
    every set in 0..set_count { endings[set] == Int(set == whole_stall) }
  require every melon in 0..melon_count {
    every at in 0..melon_count { places[melon][at] == 0 }
  }

  claim is_tallied(heard, endings, places, set_count)

  prove every melon in 0..melon_count {
    every at in 0..melon_count { pending(heard, endings, whole_stall, melon, at) == 0 }
  }
}

proof fn tally_opens_set(heard: [Comparison], endings: [Int], places: PlaceCounts, set: MelonSet) {
  require is_tallied(heard, endings, places, set + 1)
  claim is_partly_tallied(heard, endings, places, set, 0)
}

proof fn tally_closes_set(heard: [Comparison], endings: [Int], places: PlaceCounts, set: MelonSet) {
  require is_partly_tallied(heard, endings, places, set, melon_count)
  claim is_tallied(heard, endings, places, set)
}

proof fn tally_skips(
  heard: [Comparison],
  riper: RiperSets,
  endings: [Int],
  places: PlaceCounts,
  set: MelonSet,
  last: Melon,
) {
  require records(riper, heard), not can_be_ripest(riper, set, last)
  require is_partly_tallied(heard, endings, places, set, last)
  claim is_partly_tallied(heard, endings, places, set, last + 1)

  prove every melon in 0..melon_count {
    every at in 0..melon_count {
      placing(heard, set, last + 1, melon, at) == placing(heard, set, last, melon, at)
    }
  } by {
    placing_step(heard, riper, set, last, melon, at)
  }
}

proof fn tally_adds(
  heard: [Comparison],
  riper: RiperSets,
  endings: [Int],
  places: PlaceCounts,
  new_endings: [Int],
  new_places: PlaceCounts,
  set: MelonSet,
  last: Melon,
) {
  spec rest = without(set, last)

  require records(riper, heard), can_be_ripest(riper, set, last)
  require endings.size == set_count, is_partly_tallied(heard, endings, places, set, last)
  require new_endings == endings.with_item_at(rest, endings[rest] + endings[set])
  require every melon in 0..melon_count {
    every at in 0..melon_count {
      new_places[melon][at]
        == places[melon][at]
          + if melon == last and at == size_of(rest) {
            fitting(heard, rest, melon_count) * endings[set]
          } else {
            0
          }
    }
  }

  claim is_partly_tallied(heard, new_endings, new_places, set, last + 1)

  prove every melon in 0..melon_count {
    every at in 0..melon_count {
      new_places[melon][at] + partly_pending(heard, new_endings, set, last + 1, melon, at)
        == places[melon][at] + partly_pending(heard, endings, set, last, melon, at)
    }
  } by {
    placing_step(heard, riper, set, last, melon, at)
    pending_grows(heard, endings, rest, endings[set], set + 1, melon, at)
  }
}

// What follows from what was heard.

// Whatever was heard to be riper than one of the set's melons is in the set too.
spec fn cuts_no_chain(heard: [Comparison], set: MelonSet) -> Bool {
  every link in heard { has(set, link.riper) or not has(set, link.greener) }
}

spec fn has_none_greener(heard: [Comparison], set: MelonSet, melon: Melon) -> Bool {
  every other in 0..melon_count {
    if has(set, other) { implies(heard, Comparison { riper: other, greener: melon }) }
  }
}

proof fn chain_starts(heard: [Comparison], melon: Melon) {
  claim implies(heard, Comparison { riper: melon, greener: melon })

  prove every order in all_rankings() {
    fits(order, [Comparison { riper: melon, greener: melon }])
  } by {
    arranges_means(order, whole_stall)
  }
}

proof fn chain_grows(heard: [Comparison], melon: Melon, link: Comparison) {
  spec shorter = Comparison { riper: link.greener, greener: melon }
  spec longer = Comparison { riper: link.riper, greener: melon }

  require heard.has(link), implies(heard, shorter)

  claim implies(heard, longer)

  prove every order in all_rankings() {
    if fits(order, heard) { fits(order, [longer]) }
  } by {
    arranges_means(order, whole_stall)
    prove order.has(link.greener)
  }
}

// An order with a set's melons moved to the ripe end.
spec fn moved_up(order: [Melon], set: MelonSet) -> [Melon] {
  order.filter(melon => not has(set, melon)) + order.filter(melon => has(set, melon))
}

proof fn moving_up_fits(heard: [Comparison], order: [Melon], set: MelonSet) {
  require fits(order, heard), cuts_no_chain(heard, set)
  claim fits(moved_up(order, set), heard)
}

proof fn moving_up_keeps_melons(order: [Melon], set: MelonSet) {
  require has_no_repeats(order)
  claim moved_up(order, set).size == order.size and has_no_repeats(moved_up(order, set))
}

proof fn moving_up_reverses(order: [Melon], set: MelonSet, comparison: Comparison) {
  require order.has(comparison.riper), not has(set, comparison.riper)
  require order.has(comparison.greener), has(set, comparison.greener)
  claim not fits(moved_up(order, set), [comparison])

  stayed = order.filter(melon => not has(set, melon))
  moved = order.filter(melon => has(set, melon))
  prove stayed.has(comparison.riper) and moved.has(comparison.greener)
}

// With no chain, a comparison could go the other way: take any ranking that fits, and move the
// supposedly greener melon to the ripe end, along with all that are known to be riper.
proof fn unchained_is_open(heard: [Comparison], set: MelonSet, comparison: Comparison) {
  require is_possible(heard), cuts_no_chain(heard, set), has(set, comparison.greener)
  claim has(set, comparison.riper) or not implies(heard, comparison)

  if not has(set, comparison.riper)
      and all_rankings().first_where(each => fits(each, heard)) is some(order) {
    moved = moved_up(order, set)
    arranges_means(order, whole_stall)
    moving_up_fits(heard, order, set)
    moving_up_keeps_melons(order, set)
    each_ranking_is_listed_once(moved)
    moving_up_reverses(order, set, comparison)
  }
}
