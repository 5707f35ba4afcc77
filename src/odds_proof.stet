// Why counting by sets gives the same numbers as going through the rankings one by one.
part of odds

// Every order of a set's melons whose ripest melon's number is below `limit`.
spec fn orders(set: MelonSet, limit: Int) -> [List<Melon>] {
  decreases (set, limit)
  claim every order in result { arranges(order, set) }

  if set == 0 { return [[]] }
  if not 1 <= limit <= melon_count { return [] }
  last = Melon(limit - 1)
  if not has(set, last) { return orders(set, last) }
  orders(set, last) + ending_in(orders(without(set, last), melon_count), last)
}

spec fn ending_in(starts: [List<Melon>], last: Melon) -> [List<Melon>] {
  starts.map(start => start + [last])
}

// Whether an order holds each of a set's melons once.
spec fn arranges(order: [Melon], set: MelonSet) -> Bool {
  last = order.last() else return set == 0
  has(set, last) and arranges(order[..order.size - 1], without(set, last))
}

proof fn arranges_means(order: [Melon], set: MelonSet) {
  claim arranges(order, set)
    == (order.size == size_of(set)
      and has_no_repeats(order)
      and every melon in order { has(set, melon) })
  claim if arranges(order, set) {
    every melon in 0..melon_count { has(set, melon) == order.has(melon) }
  }

  if order.last() is some(last) { arranges_means(order[..order.size - 1], without(set, last)) }
}

proof fn copies_ending_in(starts: [List<Melon>], last: Melon, order: List<Melon>) {
  claim ending_in(starts, last).count_of(order)
    == if order.last() == last { starts.count_of(order[..order.size - 1]) } else { 0 }

  if starts.size > 0 { copies_ending_in(starts[..starts.size - 1], last, order) }
}

proof fn listed_once(set: MelonSet, limit: Int, order: List<Melon>) {
  require 0 <= limit <= melon_count
  decreases (set, limit)
  claim orders(set, limit).count_of(order)
    == Int(arranges(order, set) and (order.size == 0 or order[order.size - 1] < limit))

  if set != 0 and limit > 0 {
    last = Melon(limit - 1)
    listed_once(set, last, order)
    if has(set, last) {
      copies_ending_in(orders(without(set, last), melon_count), last, order)
      if order.size > 0 {
        listed_once(without(set, last), melon_count, order[..order.size - 1])
      }
    }
  }
}

// Adding one melon to the ripe end.

spec fn records(riper: RiperSets, heard: [Comparison]) -> Bool {
  every greener in 0..melon_count {
    every other in 0..melon_count {
      has(riper[greener], other) == heard.has(Comparison { riper: other, greener })
    }
  }
}

spec fn fitting(heard: [Comparison], set: MelonSet, limit: Int) -> Int {
  orders(set, limit).count(order => fits(order, heard))
}

// As `fitting`, for the orders that have `melon` at index `at`.
spec fn placing(heard: [Comparison], set: MelonSet, limit: Int, melon: Melon, at: Int) -> Int {
  orders(set, limit).count(order => fits(order, heard) and order.get(at) == melon)
}

proof fn counts_ending_in(
  heard: [Comparison],
  riper: RiperSets,
  set: MelonSet,
  last: Melon,
  starts: [List<Melon>],
  melon: Melon,
  at: Int,
) {
  require records(riper, heard), has(set, last)
  require every start in starts { arranges(start, without(set, last)) }
  claim ending_in(starts, last).count(order => fits(order, heard))
    == if can_be_ripest(riper, set, last) { starts.count(order => fits(order, heard)) } else { 0 }
  claim ending_in(starts, last).count(order => fits(order, heard) and order.get(at) == melon)
    == if not can_be_ripest(riper, set, last) {
      0
    } else if melon == last and at == size_of(without(set, last)) {
      starts.count(order => fits(order, heard) and order.get(at) == melon)
        + starts.count(order => fits(order, heard))
    } else {
      starts.count(order => fits(order, heard) and order.get(at) == melon)
    }

  if starts.last() is some(start) {
    earlier = starts[..starts.size - 1]
    counts_ending_in(heard, riper, set, last, earlier, melon, at)
    prove start.size == size_of(without(set, last)) by { arranges_means(start, without(set, last)) }

    // The heart of it: whether `last` may come next depends on the set, and not on its order.
    prove fits(start + [last], heard) == (fits(start, heard) and can_be_ripest(riper, set, last))
  }
}

proof fn fitting_step(heard: [Comparison], riper: RiperSets, set: MelonSet, last: Melon) {
  require records(riper, heard)
  claim fitting(heard, set, last + 1)
    == fitting(heard, set, last)
      + if can_be_ripest(riper, set, last) {
        fitting(heard, without(set, last), melon_count)
      } else {
        0
      }

  if has(set, last) {
    counts_ending_in(heard, riper, set, last, orders(without(set, last), melon_count), 0, 0)
  }
}

proof fn placing_step(
  heard: [Comparison],
  riper: RiperSets,
  set: MelonSet,
  last: Melon,
  melon: Melon,
  at: Int,
) {
  require records(riper, heard)

  spec rest = without(set, last)
  claim placing(heard, set, last + 1, melon, at)
    == placing(heard, set, last, melon, at)
      + if not can_be_ripest(riper, set, last) {
        0
      } else if melon == last and at == size_of(rest) {
        placing(heard, rest, melon_count, melon, at) + fitting(heard, rest, melon_count)
      } else {
        placing(heard, rest, melon_count, melon, at)
      }

  if has(set, last) {
    counts_ending_in(heard, riper, set, last, orders(rest, melon_count), melon, at)
  }
}

// The tally in `count`. Each ranking that has a melon at some index either is in `by_place`
// already, or is still pending, as an order of a set that's yet to be visited and one of that set's
// endings.

spec fn pending(heard: [Comparison], endings: [Int], below: Int, melon: Melon, at: Int) -> Int {
  if not 1 <= below <= min(endings.size, set_count) { return 0 }
  pending(heard, endings, below - 1, melon, at)
    + endings[below - 1] * placing(heard, below - 1, melon_count, melon, at)
}

spec fn is_tallied(heard: [Comparison], endings: [Int], places: PlaceCounts, below: Int) -> Bool {
  endings.size == set_count and every melon in 0..melon_count {
    every at in 0..melon_count {
      placing(heard, whole_stall, melon_count, melon, at)
        == places[melon][at] + pending(heard, endings, below, melon, at)
    }
  }
}

// What's pending partway through the visit to `set`, when the melons below `next` have been tried.
spec fn partly_pending(
  heard: [Comparison],
  endings: [Int],
  set: MelonSet,
  next: Int,
  melon: Melon,
  at: Int,
) -> Int {
  pending(heard, endings, set + 1, melon, at)
    - (endings.get(set) else 0) * placing(heard, set, next, melon, at)
}

spec fn is_partly_tallied(
  heard: [Comparison],
  endings: [Int],
  places: PlaceCounts,
  set: MelonSet,
  next: Int,
) -> Bool {
  endings.size == set_count and every melon in 0..melon_count {
    every at in 0..melon_count {
      placing(heard, whole_stall, melon_count, melon, at)
        == places[melon][at] + partly_pending(heard, endings, set, next, melon, at)
    }
  }
}

proof fn pending_grows(
  heard: [Comparison],
  endings: [Int],
  set: MelonSet,
  more: Int,
  below: Int,
  melon: Melon,
  at: Int,
) {
  require endings.size == set_count, 0 <= below <= set_count
  decreases below
  claim pending(heard, endings.with_item_at(set, endings[set] + more), below, melon, at)
    == pending(heard, endings, below, melon, at)
      + if set < below { more * placing(heard, set, melon_count, melon, at) } else { 0 }

  if below > 0 {
    pending_grows(heard, endings, set, more, below - 1, melon, at)
  }
}

proof fn tally_starts(heard: [Comparison], endings: [Int], places: PlaceCounts) {
  require endings.size == set_count,
    every set in 0..set_count { endings[set] == Int(set == whole_stall) }
  require every melon in 0..melon_count {
    every at in 0..melon_count { places[melon][at] == 0 }
  }

  claim is_tallied(heard, endings, places, set_count)

  prove every melon in 0..melon_count {
    every at in 0..melon_count { pending(heard, endings, whole_stall, melon, at) == 0 }
  }
}

proof fn tally_opens_set(heard: [Comparison], endings: [Int], places: PlaceCounts, set: MelonSet) {
  require is_tallied(heard, endings, places, set + 1)
  claim is_partly_tallied(heard, endings, places, set, 0)
}

proof fn tally_closes_set(heard: [Comparison], endings: [Int], places: PlaceCounts, set: MelonSet) {
  require is_partly_tallied(heard, endings, places, set, melon_count)
  claim is_tallied(heard, endings, places, set)
}

proof fn tally_skips(
  heard: [Comparison],
  riper: RiperSets,
  endings: [Int],
  places: PlaceCounts,
  set: MelonSet,
  last: Melon,
) {
  require records(riper, heard), not can_be_ripest(riper, set, last)
  require is_partly_tallied(heard, endings, places, set, last)
  claim is_partly_tallied(heard, endings, places, set, last + 1)

  prove every melon in 0..melon_count {
    every at in 0..melon_count {
      placing(heard, set, last + 1, melon, at) == placing(heard, set, last, melon, at)
    }
  } by {
    placing_step(heard, riper, set, last, melon, at)
  }
}

proof fn tally_adds(
  heard: [Comparison],
  riper: RiperSets,
  endings: [Int],
  places: PlaceCounts,
  new_endings: [Int],
  new_places: PlaceCounts,
  set: MelonSet,
  last: Melon,
) {
  spec rest = without(set, last)

  require records(riper, heard), can_be_ripest(riper, set, last)
  require endings.size == set_count, is_partly_tallied(heard, endings, places, set, last)
  require new_endings == endings.with_item_at(rest, endings[rest] + endings[set])
  require every melon in 0..melon_count {
    every at in 0..melon_count {
      new_places[melon][at]
        == places[melon][at]
          + if melon == last and at == size_of(rest) {
            fitting(heard, rest, melon_count) * endings[set]
          } else {
            0
          }
    }
  }

  claim is_partly_tallied(heard, new_endings, new_places, set, last + 1)

  prove every melon in 0..melon_count {
    every at in 0..melon_count {
      new_places[melon][at] + partly_pending(heard, new_endings, set, last + 1, melon, at)
        == places[melon][at] + partly_pending(heard, endings, set, last, melon, at)
    }
  } by {
    placing_step(heard, riper, set, last, melon, at)
    pending_grows(heard, endings, rest, endings[set], set + 1, melon, at)
  }
}

// What follows from what was heard.

proof fn fits_one_way(
  order: [Melon],
  heard: [Comparison],
  comparison: Comparison,
  opposite: Comparison,
) {
  require arranges(order, whole_stall), comparison.riper != comparison.greener
  require opposite.riper == comparison.greener, opposite.greener == comparison.riper
  claim fits(order, heard + [opposite]) == (fits(order, heard) and not fits(order, [comparison]))

  arranges_means(order, whole_stall)
  prove order.has(comparison.riper) and order.has(comparison.greener)
  prove fits(order, [opposite]) != fits(order, [comparison])
}

proof fn implied_unless_opposite_fits(
  heard: [Comparison],
  comparison: Comparison,
  opposite: Comparison,
) {
  require comparison.riper != comparison.greener
  require opposite.riper == comparison.greener, opposite.greener == comparison.riper
  claim implies(heard, comparison) == (fitting(heard + [opposite], whole_stall, melon_count) == 0)

  prove every order in all_rankings() {
    fits(order, heard + [opposite]) == (fits(order, heard) and not fits(order, [comparison]))
  } by {
    fits_one_way(order, heard, comparison, opposite)
  }
}
