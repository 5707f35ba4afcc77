// The melons, their secret ranking, and what a thump says about it.

pub const melon_count = 12

// A melon's place on the stall, which players know as a letter from A to L.
pub type Melon = Int where 0 <= it < melon_count

// Rank 1 is the greenest melon, and rank 12 is the most overripe.
pub type Rank = Int where 1 <= it <= melon_count

pub const all_melons: List<Melon> = [0, 1, 2, 3, 4, 5, 6, 7, 8, 9, 10, 11]

pub fn letter(melon: Melon) -> Text { "{Char(u8('A' + melon))}" }

// What a thump reveals. The riper melon is the one that sounds deeper.
pub data Comparison { riper: Melon, greener: Melon }

// All the melons, greenest first.
pub type Ranking = List<Melon>
  where it.size == melon_count and every j in 0..it.size {
    every i in 0..j { it[i] != it[j] }
  }

// Whether an order of melons, greenest first, contradicts nothing that was heard.
pub spec fn fits(order: [Melon], heard: [Comparison]) -> Bool {
  every j in 0..order.size {
    every i in 0..j {
      not heard.has(Comparison { riper: order[i], greener: order[j] })
    }
  }
}

pub fn rank_of(ranking: Ranking, melon: Melon) -> Rank {
  claim ranking[result - 1] == melon

  1 + (ranking.find(melon) else panic("a ranking has every melon"))
}

pub fn compare(ranking: Ranking, first: Melon, second: Melon) -> Comparison {
  require first != second
  claim (result.riper, result.greener) == (first, second)
    or (result.riper, result.greener) == (second, first)
  claim fits(ranking, [result])
  claim not fits(ranking, [Comparison { riper: result.greener, greener: result.riper }])

  if rank_of(ranking, first) > rank_of(ranking, second) {
    Comparison { riper: first, greener: second }
  } else {
    Comparison { riper: second, greener: first }
  }
}

expect all_melons.map(letter).join("") == "ABCDEFGHIJKL"
expect Ranking.of([0, 0, 2, 3, 4, 5, 6, 7, 8, 9, 10, 11]) is none
expect rank_of(all_melons.reversed(), 0) == 12
expect compare(all_melons, 3, 7) == Comparison { riper: 7, greener: 3 }
