// Counts the rankings that fit what a shopper has heard.
//
// There are 479,001,600 rankings, but only 4,096 sets of melons. A ranking is built greenest first,
// and which melon may come next depends only on the set so far. So we count by sets.
import ./melons { Comparison, Melon, Rank, melon_count }

const set_count = 1 << melon_count

// One bit for each melon.
type MelonSet = Int where 0 <= it < set_count

const whole_stall: MelonSet = set_count - 1

fn has(set: MelonSet, melon: Melon) -> Bool { ((set >> melon) & 1) == 1 }

fn including(set: MelonSet, melon: Melon) -> MelonSet { set | (1 << melon) }

fn without(set: MelonSet, melon: Melon) -> MelonSet { set & (whole_stall ^ (1 << melon)) }

fn size_of(set: MelonSet) -> Int { set.count_ones() }

pub type Odds {
  pub readonly total: Int,                      // How many rankings fit.
  by_place: [[Int; melon_count]; melon_count],  // By melon, and then by how many are greener.
}

// How many of the rankings that fit give this melon this rank.
pub fn Odds.with_rank(self, melon: Melon, rank: Rank) -> Int { @by_place[melon][rank - 1] }

pub fn count(heard: [Comparison]) -> Odds {
  riper = riper_sets(heard)
  beginnings = count_beginnings(riper)

  // For each set, the ways to order the other melons after it.
  var endings = List.filled(set_count, 0)
  endings[whole_stall] = 1
  var by_place = [[0; melon_count]; melon_count]
  for set in reverse 0..set_count {
    for melon in 0..melon_count {
      if not can_be_ripest(riper, set, melon) { continue }
      rest = without(set, melon)
      endings[rest] += endings[set]
      by_place[melon][size_of(rest)] += beginnings[rest] * endings[set]
    }
  }

  Odds { total: beginnings[whole_stall], by_place }
}

// A comparison follows from what was heard if no ranking fits both that and its opposite.
pub fn follows(heard: [Comparison], comparison: Comparison) -> Bool {
  opposite = Comparison { riper: comparison.greener, greener: comparison.riper }
  count_beginnings(riper_sets(heard + [opposite]))[whole_stall] == 0
}

// For each melon, the melons that were heard to be riper than it.
type RiperSets = [MelonSet; melon_count]

fn riper_sets(heard: [Comparison]) -> RiperSets {
  var sets: RiperSets = [0; melon_count]
  for comparison in heard {
    sets[comparison.greener] = including(sets[comparison.greener], comparison.riper)
  }

  sets
}

fn can_be_ripest(riper: RiperSets, set: MelonSet, melon: Melon) -> Bool {
  has(set, melon) and (without(set, melon) & riper[melon]) == 0
}

// For each set, the ways to order just its melons.
fn count_beginnings(riper: RiperSets) -> List<Int> {
  var counts: List<Int> = [1]
  for set in 1..set_count {
    var ways = 0
    for melon in 0..melon_count {
      if can_be_ripest(riper, set, melon) { ways += counts[without(set, melon)] }
    }

    counts.push(ways)
  }

  counts
}
