import clock { FakeRandom }
import random
import ./round { deal }

// Makes the regular's move, which must be neither refused nor free, and returns it.
fn take_move(edit round: Round, seat: Seat) -> Move {
  move = next_move(round, seat)
  match move {
    :thump(first, second) => expect not round.thump(seat, first, second).is_free
    :overhear(number) => expect not round.overhear(seat, number).is_free
    :buy(melon) => round.buy(seat, melon)
    :odds | :overhear_list(_) => panic("that isn't a regular's move")
  }

  move
}

test "five regulars thump, overhear, buy the best that they know of, and average at least 70"
    with Random = FakeRandom.new() {
  set_time_limit(120s)
  var scores = List<Int>()
  for _ in 0..200 {
    var round = deal(["ann", "mabel", "otis", "pearl", "rufus", "vera"])
    while round.turn is some(seat) {
      if round.shoppers[seat].name == "ann" {
        round.buy(seat, round.unsold()[0])
      } else {
        _ = take_move(edit round, seat)
      }
    }

    ranking = round.revealed_ranking() else panic("the round is over")
    for seat, shopper in round.shoppers {
      if shopper.name == "ann" { continue }
      expect 0 < round.thumps.count(thump => thump.seat == seat) < shopper.heard.size

      :bought(purchase) = shopper.status else panic("a regular always buys")
      counts = odds.count(shopper.heard)
      worths = all_melons.map(melon => verdict.total_prize(counts, shopper.wants, melon))
      expect purchase.choices.all(melon => worths[melon] <= worths[purchase.melon])
      scores.push(verdict.score(ranking, shopper))
    }
  }

  expect scores.sum() >= 70 * scores.size
}

test "a regular that's sure of its melon buys it, and keeps its coins" {
  var round = Round(all_melons, [("mabel", 6)])
  for other in all_melons {
    if other != 5 { _ = round.thump(0, 5, other) }
  }

  expect next_move(round, 0) == :buy(5)
}

test "a regular whose melon was sold settles for a neighbor" {
  var round = Round(all_melons, [("mabel", 6), ("ann", 4)])
  for melon in 0..11 {
    _ = round.thump(0, melon, melon + 1)
    if melon < 10 { round.skip_turn() } else { round.buy(1, 5) }
  }

  expect next_move(round, 0) is :buy(4) | :buy(6)
}

test "a regular makes the same move whatever the ranking, and the others' wishes and answers" {
  var rng = random.new(1), ranking = all_melons, compared = 0
  for _ in 0..30 {
    rng.shuffle(edit ranking)
    var round = Round(ranking, [("mabel", 6), ("otis", 4), ("pearl", 9)])
    var moves = List<(Seat, Move)>()
    while round.turn is some(seat) {
      heard = round.shoppers[0].heard
      if seat == 0 and replayed(moves, reranked(ranking, heard, edit rng)) is some(twin) {
        expect twin.shoppers[0].heard == heard
        expect next_move(twin, 0) == next_move(round, 0)
        compared += 1
      }

      moves.push((seat, take_move(edit round, seat)))
    }
  }

  expect compared >= 300
}

// Swaps neighbors at random, unless they were heard to be in that order.
fn reranked(ranking: [Melon], heard: [Comparison], edit rng: random.Rng) -> List<Melon> {
  var order = copy ranking
  for _ in 0..100 {
    at = rng.below(melon_count - 1)
    if not heard.has(Comparison { riper: order[at + 1], greener: order[at] }) {
      order.swap(at, at + 1)
    }
  }

  order
}

// The same moves, with other wishes for mabel's rivals. Returns none if one of them would be free,
// since mabel could see that.
fn replayed(moves: [(Seat, Move)], ranking: List<Melon>) -> Round? {
  var round = Round(ranking, [("mabel", 6), ("otis", 8), ("pearl", 5)])
  for (seat, move) in moves {
    match move {
      :thump(first, second) => if round.thump(seat, first, second).is_free { return none }
      :overhear(number) => if round.overhear(seat, number).is_free { return none }
      :buy(melon) => round.buy(seat, melon)
      :odds | :overhear_list(_) => {}
    }
  }

  round
}
