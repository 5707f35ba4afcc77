// Counts the rankings that fit what a shopper has heard.
//
// There are 479,001,600 rankings, but only 4,096 sets of melons. A ranking is built greenest first,
// and which melon may come next depends only on the set so far. So we count by sets.
import ./melons { Comparison, Melon, Rank, Ranking, fits, melon_count }

part odds_proof

const set_count = 1 << melon_count

// One bit for each melon.
type MelonSet = Int where 0 <= it < set_count

const whole_stall: MelonSet = set_count - 1

fn has(set: MelonSet, melon: Melon) -> Bool { ((set >> melon) & 1) == 1 }

fn including(set: MelonSet, melon: Melon) -> MelonSet {
  claim every other in 0..melon_count { has(result, other) == (has(set, other) or other == melon) }

  set | (1 << melon)
}

fn without(set: MelonSet, melon: Melon) -> MelonSet {
  claim every other in 0..melon_count { has(result, other) == (has(set, other) and other != melon) }
  claim if has(set, melon) { result < set and size_of(result) == size_of(set) - 1 }

  set & (whole_stall ^ (1 << melon))
}

fn size_of(set: MelonSet) -> Int {
  claim 0 <= result <= melon_count
  claim (result == 0) == (set == 0)

  set.count_ones()
}

// Numbers of rankings, by melon, and then by how many melons are greener than it.
type PlaceCounts = [[Int; melon_count]; melon_count]

pub type Odds {
  pub readonly total: Int,  // How many rankings fit.
  by_place: PlaceCounts,
}
  claim every melon in 0..melon_count {
    every at in 0..melon_count { @by_place[melon][at] >= 0 }
  }

// How many of the rankings that fit give this melon this rank.
pub fn Odds.with_rank(self, melon: Melon, rank: Rank) -> Int { @by_place[melon][rank - 1] }

// Lists every ranking once, as `each_ranking_is_listed_once` shows.
pub spec fn all_rankings() -> [List<Melon>] { orders(whole_stall, melon_count) }

pub proof fn each_ranking_is_listed_once(order: List<Melon>) {
  claim all_rankings().count_of(order) == Int(order.size == melon_count and has_no_repeats(order))

  listed_once(whole_stall, melon_count, order)
  arranges_means(order, whole_stall)
}

spec fn has_no_repeats(order: [Melon]) -> Bool {
  every j in 0..order.size {
    every i in 0..j { order[i] != order[j] }
  }
}

pub fn count(heard: [Comparison]) -> Odds {
  claim result.total == all_rankings().count(order => fits(order, heard))
  claim every melon in 0..melon_count {
    every rank in 1..=melon_count {
      result.with_rank(melon, rank)
        == all_rankings().count(order => fits(order, heard) and order.get(rank - 1) == melon)
    }
  }

  riper = riper_sets(heard)
  beginnings = count_beginnings(heard)

  // For each set, the ways to order the other melons after it.
  var endings = List.filled(set_count, 0)
  endings[whole_stall] = 1
  var by_place = [[0; melon_count]; melon_count]
  proof tally_starts(heard, endings, by_place)
  for set in reverse 0..set_count {
    invariant is_tallied(heard, endings, by_place, set)

    proof tally_opens_set(heard, endings, by_place, set)
    for melon in 0..melon_count {
      invariant is_partly_tallied(heard, endings, by_place, set, melon)

      if not can_be_ripest(riper, set, melon) {
        proof tally_skips(heard, riper, endings, by_place, set, melon)
        continue
      }

      spec (old_endings, old_places) = (endings, by_place)
      rest = without(set, melon)
      endings[rest] += endings[set]
      by_place[melon][size_of(rest)] += beginnings[rest] * endings[set]
      proof tally_adds(heard, riper, old_endings, old_places, endings, by_place, set, melon)
    }

    proof tally_closes_set(heard, endings, by_place, set)
  }

  Odds { total: beginnings[whole_stall], by_place }
}

// Whether every ranking that fits what was heard agrees with the comparison.
pub spec fn implies(heard: [Comparison], comparison: Comparison) -> Bool {
  every order in all_rankings() {
    if fits(order, heard) { fits(order, [comparison]) }
  }
}

pub proof fn what_follows_is_true(ranking: Ranking, heard: [Comparison]) {
  require fits(ranking, heard)
  claim every comparison: Comparison {
    if implies(heard, comparison) { fits(ranking, [comparison]) }
  }

  each_ranking_is_listed_once(ranking)
}

// Whether some ranking fits all that was heard.
pub spec fn is_possible(heard: [Comparison]) -> Bool {
  opaque
  any order in all_rankings() { fits(order, heard) }
}

pub proof fn what_is_true_is_possible(ranking: Ranking, heard: [Comparison]) {
  require fits(ranking, heard)
  claim is_possible(heard)

  each_ranking_is_listed_once(ranking)
}

// A comparison follows from what was heard if a chain of comparisons leads to it. A look asks this
// of every thump, so it has to be much quicker than counting.
pub fn follows(heard: [Comparison], comparison: Comparison) -> Bool {
  proved require is_possible(heard)
  claim result == implies(heard, comparison)

  chained = at_least_as_ripe(heard, comparison.greener)
  proof unchained_is_open(heard, chained, comparison)
  has(chained, comparison.riper)
}

// `[a][b]` says whether it follows that b is at least as ripe as a.
pub type Deductions = [[Bool; melon_count]; melon_count]

// This is much quicker than asking `follows` of each pair.
pub fn all_that_follows(heard: [Comparison]) -> Deductions {
  proved require is_possible(heard)
  claim every greener in 0..melon_count { lists_what_follows(result[greener], heard, greener) }

  var known = [[false; melon_count]; melon_count]
  for greener in 0..melon_count { known[greener] = known_riper(heard, greener) }

  known
}

pub spec fn lists_what_follows(
  row: [Bool; melon_count],
  heard: [Comparison],
  greener: Melon,
) -> Bool {
  row[greener] and every riper in 0..melon_count {
    row[riper] == implies(heard, Comparison { riper, greener })
  }
}

fn known_riper(heard: [Comparison], greener: Melon) -> [Bool; melon_count] {
  proved require is_possible(heard)
  claim lists_what_follows(result, heard, greener)

  chained = at_least_as_ripe(heard, greener)
  var row = [false; melon_count]
  for riper in 0..melon_count {
    proof unchained_is_open(heard, chained, Comparison { riper, greener })
    row[riper] = has(chained, riper)
  }

  row
}

// The melon itself, and each that a chain of comparisons shows to be riper.
fn at_least_as_ripe(heard: [Comparison], melon: Melon) -> MelonSet {
  claim has(result, melon)
    and cuts_no_chain(heard, result)
    and has_none_greener(heard, result, melon)

  var found = including(0, melon)
  proof chain_starts(heard, melon)
  loop {
    invariant has(found, melon) and has_none_greener(heard, found, melon)

    link = heard.first_where(each => has(found, each.greener) and not has(found, each.riper))
      else return found
    proof chain_grows(heard, melon, link)
    found = including(found, link.riper)
  }
}

// For each melon, the melons that were heard to be riper than it.
type RiperSets = [MelonSet; melon_count]

fn riper_sets(heard: [Comparison]) -> RiperSets {
  claim records(result, heard)

  var sets: RiperSets = [0; melon_count]
  for comparison in heard {
    sets[comparison.greener] = including(sets[comparison.greener], comparison.riper)
  }

  sets
}

fn can_be_ripest(riper: RiperSets, set: MelonSet, melon: Melon) -> Bool {
  has(set, melon) and (without(set, melon) & riper[melon]) == 0
}

// For each set, the ways to order just its melons.
fn count_beginnings(heard: [Comparison]) -> List<Int> {
  claim result.size == set_count
  claim every set in 0..set_count { result[set] == fitting(heard, set, melon_count) }

  riper = riper_sets(heard)
  var counts: List<Int> = [1]
  for set in 1..set_count {
    invariant counts.size == set
    invariant every done in 0..set { counts[done] == fitting(heard, done, melon_count) }

    var ways = 0
    for melon in 0..melon_count {
      invariant ways == fitting(heard, set, melon)

      proof fitting_step(heard, riper, set, melon)
      if can_be_ripest(riper, set, melon) { ways += counts[without(set, melon)] }
    }

    counts.push(ways)
  }

  counts
}
