import clock { FakeRandom }
import random

const ann = 0
const bob = 1

// Melon 0 is the greenest, and melon 11 is the ripest.
fn round_of(size: Int) -> Round {
  Round(all_melons, List.filled_by(size, seat => ("p{seat}", middle_ranks[seat])))
}

test "a thump is paid for, heard by one shopper, and passes the turn" {
  var round = round_of(2)
  expect round.thump(bob, 0, 1) fails :not_your_turn
  expect round.thump(ann, 3, 3) fails :same_melon
  expect round.thump(ann, 0, 1).comparison == Comparison { riper: 1, greener: 0 }
  expect round.shoppers.map(shopper => starting_coins - shopper.coins) == [2, 0]
  expect round.shoppers[bob].heard == []
  expect round.turn == bob
}

test "paid thumps are listed as they were asked, and are overheard by their numbers" {
  var round = round_of(2)
  _ = round.thump(ann, 7, 2)
  _ = round.thump(bob, 3, 9)
  expect round.thump(ann, 2, 7).is_free
  expect round.overhear(ann, 2).comparison == Comparison { riper: 9, greener: 3 }
  expect round.overhear(bob, 1).comparison == Comparison { riper: 7, greener: 2 }
  round.buy(ann, 7)
  round.send_home(bob)
  expect round.thumps
    == [Thump { seat: ann, first: 7, second: 2 }, Thump { seat: bob, first: 3, second: 9 }]
}

test "anyone who's shopping can overhear, at any time, and pays only once" {
  var round = round_of(3)
  _ = round.thump(ann, 0, 1)
  expect round.overhear(2, each(Int.min_value(), 0, 2)) fails :no_such_thump
  expect not round.overhear(2, 1).is_free
  expect round.overhear(2, 1).is_free
  expect round.overhear(ann, 1).is_free
  expect round.shoppers.map(shopper => starting_coins - shopper.coins) == [2, 0, 1]
}

test "a shopper with no coins is still told what follows, and can still buy" {
  var round = round_of(1)
  for melon in 0..10 { _ = round.thump(ann, melon, melon + 2) }
  for melon in 0..10 by 2 { _ = round.thump(ann, melon, melon + 1) }
  expect round.shoppers[ann].coins == 0

  expect round.thump(ann, 11, 0).is_free
  expect round.thump(ann, 10, 11) fails :too_poor
  round.buy(ann, 3)
  expect round.revealed_ranking() == all_melons
}

test "a buyer leaves, and takes the melon along" {
  var round = round_of(2)
  round.buy(ann, 5)
  expect round.overhear(ann, 1) fails :not_shopping
  expect round.buy(bob, 5) fails :sold
  expect round.thump(bob, 4, 5) fails :sold
  _ = round.thump(bob, 4, 6)
  expect round.turn == bob
  expect round.revealed_ranking() is none
}

test "a purchase records the melons that the buyer could have had" {
  var round = round_of(3)
  round.buy(ann, 5)
  round.buy(bob, 0)
  round.buy(2, 11)
  expect round.shoppers[bob].status
    == :bought(Purchase { melon: 0, choices: [0, 1, 2, 3, 4, 6, 7, 8, 9, 10, 11] })
}

test "the turn goes round in order, past those who have left" {
  var round = round_of(5), turns = List<Seat?>()
  round.send_home(3)
  _ = round.thump(ann, 0, 1)
  round.buy(bob, 2)
  for _ in 0..4 {
    turns.push(round.turn)
    round.skip_turn()
  }

  expect turns == [2, 4, 0, 2]
  round.send_home(4)
  expect round.turn == ann
}

test "a deal can put any melon at any rank, and anyone first with any middle rank" {
  var places = Set<(Int, Int)>(), openings = Set<(Text, Int)>()
  for _ in 0..500 {
    round = deal(["ann", "bob"])
    for at, melon in round.ranking { places.add((at, melon)) }
    openings.add((round.shoppers[0].name, round.shoppers[0].wants))
  }

  expect (places.size, openings.size) == (144, 12)
}

// Each count should be near 1,000, and chance alone moves it by about 30.
test "a deal favors no rank, wish or opener, and a wish says nothing of the ranking"
    with Random = FakeRandom.new() {
  var places = Map<(Int, Int), Int>(), openings = Map<(Text, Int), Int>()
  var wanted_melons = Map<Int, Int>()
  for _ in 0..12_000 {
    round = deal(["ann", "bob"])
    opener = round.shoppers[0]
    for at, melon in round.ranking { places.increment((at, melon)) }
    openings.increment((opener.name, opener.wants))
    wanted_melons.increment(round.ranking[opener.wants - 1])
  }

  counts = places.values() + openings.values() + wanted_melons.values()
  expect counts.size == 144 + 12 + 12
  expect counts.filter(count => not 870 <= count <= 1130) == []
}

// With few melons, chains of comparisons are common.
type FewMelons = Int where 0 <= it < 5
type FewSeats = Int where 0 <= it < 3
type Step = thump(FewMelons, FewMelons) | overhear(FewSeats, FewMelons)

// A plain model of "follows", which knows nothing of counting rankings.
fn has_chain(heard: [Comparison], riper: Melon, greener: Melon) -> Bool {
  riper == greener
    or heard.any(link => link.riper == riper and has_chain(heard, link.greener, greener))
}

test "a comparison is free exactly when a chain of earlier ones gives it" (steps: [Step; 20]) {
  var round = round_of(3)
  for step in steps {
    before = round
    seat = if step is :overhear(hearer, _) {
      hearer
    } else {
      round.turn else panic("nobody has left")
    }

    hearing = match step {
      :thump(first, second) => round.thump(seat, first, second)
      :overhear(_, index) => round.overhear(seat, index + 1)
    } catch refusal {
      expect refusal is :same_melon | :no_such_thump
      continue
    }

    Comparison { riper, greener } = hearing.comparison
    is_free = round.shoppers[seat].coins == before.shoppers[seat].coins
    expect is_free == has_chain(before.shoppers[seat].heard, riper, greener)
  }
}

// Bob thumps the pairs, and ann spends all but so many coins on the melons from 5 up.
fn round_with(pairs: [(Melon, Melon)], coins: Int, ranking: Ranking = all_melons) -> Round {
  var round = Round(ranking, [("ann", 4), ("bob", 5)])
  for (first, second) in pairs { round.have_thumped(bob, first, second) }
  for gap in reverse 1..7 {
    for melon in 5..melon_count - gap {
      if round.shoppers[ann].coins - coins >= thump_price {
        round.have_thumped(ann, melon, melon + gap)
      }
    }
  }

  expect round.shoppers[ann].coins == coins
  round
}

fn Round.have_thumped(edit self, seat: Seat, first: Melon, second: Melon) {
  while @turn != seat { @skip_turn() }
  expect not @thump(seat, first, second).is_free
}

fn freebies(overheard: [Overheard]) -> List<Bool> { overheard.map(each => each.hearing.is_free) }

test "a list doesn't charge for what follows, even from earlier in the list" {
  var round = round_with([(0, 2), (0, 1), (1, 2)], 4)
  expect freebies(round.overhear_list(ann, [2, 2, 4, 3, 1])) == [false, true, true, false, true]
  expect round.shoppers[ann].coins == 2
}

test "a list needs no coins for a repeat, or for what the shopper already knows" {
  var round = round_with([(0, 1), (2, 3)], 2)
  expect freebies(round.overhear_list(ann, [1, 3, 1, 2, 2])) == [false, true, true, false, true]
  expect freebies(round.overhear_list(ann, [2, 1])) == [true, true]
  expect round.shoppers[ann].coins == 0
}

test "a list needs one coin for a pair that two rivals thumped, either way round" {
  var round = round_of(3)
  round.have_thumped(1, 0, 1)
  round.have_thumped(2, 1, 0)
  expect count_open_pairs(round.shoppers[ann], round.thumps, [1, 2]) == 1
  expect freebies(round.overhear_list(ann, [1, 2])) == [false, true]
}

test "a list that the shopper might not afford is refused, whatever its answers would be" {
  // Thump 1 follows from 2 and 3, unless melon 1 is the ripest of the three.
  var ranking = all_melons
  if each(false, true) { ranking.swap(1, 2) }
  var round = round_with([(0, 2), (0, 1), (1, 2)], 2, ranking)
  before = round
  expect round.overhear_list(ann, [2, 3, 1]) fails :list_too_dear(3, 2)
  expect round == before
}

test "a list does what its numbers would do one by one, or else nothing" {
  var rng = random.new(1), ranking = all_melons, refusals = Set<Text>()
  for _ in 0..100 {
    rng.shuffle(edit ranking)
    var round = Round(ranking, [("ann", 4), ("bob", 5), ("cy", 6)])
    while round.turn is some(mover) {
      _ = round.thump(mover, all_melons[rng.below(12)], all_melons[rng.below(12)]) catch refusal {
        if refusal is :too_poor { round.send_home(mover) }
      }

      seat = rng.below(3)
      numbers = List.filled_by(2 + rng.below(9), _ => rng.below(round.thumps.size + 1) + 1)
      var singly = copy round
      overheard = round.overhear_list(seat, numbers) catch refusal {
        expect round == singly
        expect refusal is not :too_poor | :list_too_dear(_, _)
          or round.shoppers[seat].coins < Set.of(numbers).size
        refusals.add("{refusal}".cut('(').0)
        continue
      }

      expect overheard
        == numbers.map(number => Overheard { number, hearing: singly.overhear(seat, number) })
      expect round == singly
    }
  }

  expect refusals.keys().sorted() == ["list_too_dear", "no_such_thump", "not_shopping", "too_poor"]
}
