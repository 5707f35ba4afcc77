import random

const no_coins_advice = "You can't afford that. Buying a melon needs no coins."

const six_pairs: List<Text> = ["a b", "c d", "e f", "g h", "i j", "k l"]

// Checks that the line gets this advice, and that nothing else comes of it.
fn Stall.expect_refusal(edit self, name: Str, line: Str, advice: Str) {
  before = self
  expect @ask(name, line) == "! {advice}\n"
  expect self == before
}

// Bob thumps the pairs, and ann then spends all but 2 coins on the melons from G to L, which have
// to be ranked in that order. She goes from the widest gap down, so none is free, and only K and L
// are left to compare. It's then her turn, and nobody has any news waiting.
fn Stall.make_ann_poor(edit self, bobs_pairs: [Str]) {
  for pair in bobs_pairs { @have_thumped("bob", pair) }
  for gap in reverse 1..6 {
    for first in 6..12 - gap {
      if first == 10 { continue }
      @have_thumped("ann", "{melons.letter(first)} {melons.letter(first + gap)}")
    }
  }

  expect @current_round().shoppers[0].coins == 2
  @skip_to("ann")
  @discard_news()
}

// The different pairs among these thumps that a look shows no answer for.
fn unanswered_pairs(look: Str, numbers: [Int]) -> Int {
  var pairs = Set<Text>()
  for line in look.lines() {
    [label, a, "?", b, _] = line.words().list() else continue
    if numbers.any(number => label == "#{number}") { pairs.add([a, b].sorted().join("")) }
  }

  pairs.size
}

// Starting a round

test "whatever the order of play, each player is told their own wish and acts for themselves" {
  for _ in 0..20 {
    var stall = stall_of(["ann", "bob", "cy"])
    stall.act("ann", :start)
    shoppers = copy stall.current_round().shoppers
    for shopper in shoppers {
      expect stall.news(shopper.name).contains("You want rank {shopper.wants} ")
    }

    expect stall.ask(shoppers[1].name, "buy a") == "! It isn't your turn.\n"
    _ = stall.ask(shoppers[0].name, "thump a b")
    _ = stall.ask(shoppers[2].name, "overhear 1")
    expect stall.current_round().shoppers.map(shopper => shopper.coins) == [28, 30, 29]
  }
}

test "nobody can restart a round that's under way" {
  var stall = stall_in_round()
  expect stall.ask(each("ann", "cy"), "start") == "! A round is under way.\n"
}

// Thumps, overhearing and odds

test "a thump that follows is free, keeps the turn, and isn't announced" {
  var stall = stall_in_round()
  _ = stall.ask("ann", "thump a b")
  _ = stall.ask("bob", "thump b c")
  _ = stall.ask("ann", "overhear 2")
  _ = stall.news("bob")
  expect stall.ask("ann", "thump a c") == """
    C sounds deeper than A. That follows from what you've heard, so it's free.
    It's still your turn.

    """
  expect not stall.has_output("bob")
}

test "one number is answered in the short way" {
  var stall = stall_in_round(thumps: six_pairs)
  expect stall.ask("ann", "overhear 2")
    == "ann overhears #2.\nD sounds deeper than C, so it's riper. You have 23 coins left.\n"
}

test "the odds count what the shopper heard, and not what a rival did" {
  var stall = stall_in_round()
  _ = stall.ask("ann", "thump a b")
  expect stall.ask("bob", "odds").starts_with("Rankings that fit what you've heard: 479,001,600\n")
  _ = stall.ask("bob", "buy c")

  // At rank 6, A leaves six places for B, and B leaves five for A. The rest go in 10! ways.
  lines = stall.ask("ann", "odds").lines().map(line => "{line}")
  expect (lines[..4] + lines[12..]).join("\n") == """
    Rankings that fit what you've heard: 239,500,800
    melon  has rank 6 in  chance  worth
        A     21,772,800    9.0%   14.5
        D     19,958,400    8.3%   13.3
        B     18,144,000    7.5%   12.1
        C     19,958,400    8.3%   13.3  sold
    """
}

// Lists that are heard

test "a list gets one announcement, a line for each thump and a bill" {
  var stall = stall_in_round(thumps: six_pairs)
  expect stall.ask("ann", "overhear 6 #2 4") == """
    ann overhears #6, #2 and #4.
    #6: L sounds deeper than K.
    #2: D sounds deeper than C.
    #4: H sounds deeper than G.
    That cost 3 coins. You have 21 coins left.

    """
  expect stall.news(each("bob", "cy")) == "ann overhears #6, #2 and #4.\n"
  look = stall.ask("ann", "look")
  expect ["B > A", "D > C", "F > E", "H > G", "J > I", "L > K", "Your turn"].all(
    part => look.contains(part)
  )
  expect stall.ask("ann", "odds").starts_with("Rankings that fit what you've heard: 7,484,400\n")
}

test "a list can be overheard on another's turn" {
  var stall = stall_in_round(thumps: six_pairs)
  expect stall.ask("bob", "overhear 1 3") == """
    bob overhears #1 and #3.
    #1: B sounds deeper than A.
    #3: F sounds deeper than E.
    That cost 2 coins. You have 22 coins left.

    """
  expect stall.current_round().turn == 0
}

test "only the thumps in a list that were paid for are announced and billed" {
  var stall = stall_in_round(thumps: six_pairs)
  expect stall.ask("ann", "overhear 1 2 2") == """
    ann overhears #2.
    #1: B sounds deeper than A.
    #2: D sounds deeper than C.
    #2: D sounds deeper than C.
    That cost 1 coin. You have 23 coins left.

    """
  expect stall.news("bob") == "ann overhears #2.\n"
  expect stall.ask("ann", "overhear 2 1") == """
    #2: D sounds deeper than C.
    #1: B sounds deeper than A.
    That cost 0 coins. You have 23 coins left.

    """
  expect not stall.has_output("bob")
}

// Lists that are refused

test "neither a watcher nor a buyer can overhear a list" {
  var stall = stall_in_round(thumps: six_pairs)
  _ = stall.ask("ann", "buy a")
  _ = stall.news("cy")
  stall.expect_refusal(each("ann", "cy"), "overhear 2 4", "You aren't shopping in this round.")
}

test "a list with a number that no thump has is refused whole" {
  var stall = stall_in_round(thumps: six_pairs)
  stall.expect_refusal(
    "ann",
    each("overhear 2 7", "overhear 0 2", "overhear 2 -1"),
    "There's no thump with that number. `look` lists them.",
  )
  look = stall.ask("ann", "look")
  expect look.contains("ann has 24 coins") and look.contains("C ? D")
}

test "a list that costs too much is refused whole, and a shorter one can take the last coins" {
  var stall = stall_in_round()
  stall.make_ann_poor(["a b", "c d", "e f"])
  stall.expect_refusal(
    "ann",
    "overhear 1 2 3",
    "That list needs 3 coins in hand, and you have 2. Try a shorter one.",
  )
  expect stall.ask("ann", "overhear 1 2").ends_with("That cost 2 coins. You have 0 coins left.\n")
}

test "a list that's too dear says how many coins it needs" {
  // In the other two orders of A, B and C, bob's third thump would be free, and so have no number.
  orders: List<List<Melon>> = [[0, 2, 1], [2, 0, 1], [1, 0, 2], [1, 2, 0]]
  var stall = stall_in_round(orders[each(0..4)] + all_melons[3..])
  stall.make_ann_poor(["a b", "b c", "a c"])
  stall.expect_refusal(
    "ann",
    each("overhear 1 2 3", "overhear 1 1 2 3"),
    "That list needs 3 coins in hand, and you have 2. Try a shorter one.",
  )

  _ = stall.ask("ann", "overhear 1")
  stall.expect_refusal(
    "ann",
    "overhear 1 2 3",
    "That list needs 2 coins in hand, and you have 1. Try a shorter one.",
  )
  stall.expect_refusal("ann", "thump k l", no_coins_advice)
  expect stall.ask("ann", "overhear 1 3").ends_with("That cost 1 coin. You have 0 coins left.\n")
}

test "a shopper with no coins isn't told to try a shorter list" {
  var stall = stall_in_round([0, 2, 1] + all_melons[3..])
  stall.make_ann_poor(["a b", "b c", "a c"])
  expect stall.ask("ann", "thump k l").contains("You have 0 coins left.")
  stall.expect_refusal("ann", each("overhear 2 3", "overhear 2"), no_coins_advice)
}

test "a refused list's advice agrees with what the shopper can see, and is worth following" {
  var rng = random.new(1), ranking = all_melons, purses = Set<Int>()
  for _ in 0..200 {
    rng.shuffle(edit ranking)
    few_coins = rng.below(6)  // A shopper who overheard any sooner would have little left to ask.
    var stall = stall_in_round(ranking)
    for _ in 0..40 {
      seat = stall.current_round().turn else panic("nobody buys")
      name = stall.names()[seat]
      stall.act(name, :play(:thump(all_melons[rng.below(12)], all_melons[rng.below(12)])))
      if stall.current_round().turn == seat { stall.current_round().skip_turn() }
      coins = stall.current_round().shoppers[seat].coins
      if coins > few_coins { continue }

      numbers =
        List.filled_by(2 + rng.below(9), _ => 1 + rng.below(stall.current_round().thumps.size))
      needed = unanswered_pairs(stall.ask(name, "look"), numbers)
      before = stall
      reply = stall.ask(name, "overhear {numbers.map(number => "{number}").join(" ")}")
      if needed <= coins {
        expect reply.contains("That cost ")
        continue
      }

      expect stall == before
      purses.add(coins)
      var trial = copy stall
      is_shorter_worthwhile =
        numbers.any(number => trial.ask(name, "overhear {number}").contains("so it's riper"))
      expect reply
        == if is_shorter_worthwhile {
          "! That list needs {needed} coins in hand, and you have {coins}. Try a shorter one.\n"
        } else {
          "! {no_coins_advice}\n"
        }
    }
  }

  expect [0, 1, 2, 3].filter(coins => not purses.has(coins)) == []
}

// The results

test "the last purchase reveals the ranking, and who was wise or lucky" {
  var stall = stall_in_round()
  _ = stall.ask("ann", "buy e")
  for other in "abcdfhijkl".chars { _ = stall.ask("bob", "thump g {other}") }
  expect stall.ask("bob", "buy g") == """
    bob buys G.
    The melons are cut open!
       rank   1  2  3  4  5  6  7  8  9 10 11 12
      green   A  B  C  D  E  F  G  H  I  J  K  L  overripe
    bob wanted rank 7, and bought G, which is rank 7: WISE
      Rankings that fit and made it right: 86,400 of 172,800 (50.0%)
      It was worth 65.0, a good buy.
      Score: 100 + 10 coins = 110
    ann wanted rank 6, and bought E, which is rank 5: LUCKY
      Rankings that fit and made it right: 39,916,800 of 479,001,600 (8.3%)
      It was worth 13.3, a long shot.
      Score: 30 + 30 coins = 60
    bob wins!
    Type `start` for another round.

    """
  expect stall.ask("cy", "start").contains("You have 30 coins.")
}

test "equal scores tie, and a buyer who has left still counts" {
  var stall = stall_in_round()
  _ = stall.ask("ann", "buy f")
  stall.leave("ann")
  expect stall.ask("bob", "buy g").contains("It's a tie: ann, bob.")
}

test "a lone shopper gets a score, but isn't called the winner" {
  var stall = stall_of(["ann"])
  _ = stall.ask("ann", "start")
  results = stall.ask("ann", "buy a")
  expect results.contains("Score: ") and not results.contains("wins")
}

test "nobody wins without a melon" {
  var stall = stall_in_round()
  stall.leave("bob")
  stall.leave("ann")
  expect stall.news("cy").contains("and went home with nothing.\nNobody wins.\n")
}
