import random
import ./melons { Rank, Ranking }
import ./outbox { max_outbox_size }

// Makes a stall that's between rounds. Nobody has any news waiting.
fn stall_of(people: [Name], regulars: RegularCount = 0) -> Stall {
  var stall = Stall("test")
  for name in people { stall.join(name) }
  stall.act(people[0], :regulars(regulars))
  stall.discard_news()
  stall
}

// Makes a stall whose round has a known deal. Ann goes first and wants rank 6, bob goes second, and
// cy watches. Ann and bob have taken turns to make any thumps. Nobody has any news waiting.
fn stall_in_round(
  ranking: Ranking = all_melons,
  bob_wants: Rank = 7,
  thumps: [Text] = [],
) -> Stall {
  var stall = stall_of(["ann", "bob"])
  stall.deal_in(Round(ranking, [("ann", 6), ("bob", bob_wants)]))
  stall.begin_turn()
  stall.join("cy")
  for at, pair in thumps {
    stall.have_thumped(if at % 2 == 0 { "ann" } else { "bob" }, pair)
  }

  stall.discard_news()
  stall
}

const six_pairs: List<Text> = ["a b", "c d", "e f", "g h", "i j", "k l"]

// Returns all that the visitor has been told since they were last asked.
fn Stall.news(edit self, name: Str) -> Text { @take_outbox(name).text }

fn Stall.discard_news(edit self) {
  for name in @names() { _ = @news(name) }
}

// Returns what the visitor is told in answer to a line.
fn Stall.ask(edit self, name: Str, line: Str) -> Text {
  :act(action) = command.parse(line) else panic("that isn't an action")
  _ = @news(name)
  @act(name, action)
  @news(name)
}

// Checks that the line gets this advice, and that nothing else comes of it.
fn Stall.expect_refusal(edit self, name: Str, line: Str, advice: Str) {
  before = self
  expect @ask(name, line) == "! {advice}\n"
  expect self == before
}

fn Stall.skip_to(edit self, name: Str) {
  while @current_round().turn != @visitor(name).seat { @current_round().skip_turn() }
}

// The shopper pays for a thump, whoever's turn it was.
fn Stall.have_thumped(edit self, name: Str, pair: Str) {
  @skip_to(name)
  expect @ask(name, "thump {pair}").contains(" thumps ")
}

// Bob thumps the pairs, and ann then spends all but 2 coins on the melons from G to L, which have
// to be ranked in that order. She goes from the widest gap down, so none is free, and only K and L
// are left to compare. It's then her turn, and nobody has any news waiting.
fn Stall.make_ann_poor(edit self, bobs_pairs: [Str]) {
  for pair in bobs_pairs { @have_thumped("bob", pair) }
  for gap in reverse 1..6 {
    for first in 6..12 - gap {
      if first == 10 { continue }
      @have_thumped("ann", "{melons.letter(first)} {melons.letter(first + gap)}")
    }
  }

  expect @current_round().shoppers[0].coins == 2
  @skip_to("ann")
  @discard_news()
}

fn Stall.let_regulars_move(edit self) {
  while @regular_to_move() is not none { @move_regular() }
}

const no_coins_advice = "You can't afford that. Buying a melon needs no coins."

test "a thump that follows is free, keeps the turn, and isn't announced" {
  var stall = stall_in_round()
  _ = stall.ask("ann", "thump a b")
  _ = stall.ask("bob", "thump b c")
  _ = stall.ask("ann", "overhear 2")
  _ = stall.news("bob")
  expect stall.ask("ann", "thump a c") == """
    C sounds deeper than A. That follows from what you've heard, so it's free.
    It's still your turn.

    """
  expect not stall.has_output("bob")
}

test "a list gets one announcement, a line for each thump and a bill" {
  var stall = stall_in_round(thumps: six_pairs)
  expect stall.ask("ann", "overhear 6 #2 4") == """
    ann overhears #6, #2 and #4.
    #6: L sounds deeper than K.
    #2: D sounds deeper than C.
    #4: H sounds deeper than G.
    That cost 3 coins. You have 21 coins left.

    """
  expect stall.news(each("bob", "cy")) == "ann overhears #6, #2 and #4.\n"
  look = stall.ask("ann", "look")
  expect ["B > A", "D > C", "F > E", "H > G", "J > I", "L > K", "Your turn"].all(
    part => look.contains(part)
  )
  expect stall.ask("ann", "odds").starts_with("Rankings that fit what you've heard: 7,484,400\n")
}

test "a list can be overheard on another's turn" {
  var stall = stall_in_round(thumps: six_pairs)
  expect stall.ask("bob", "overhear 1 3") == """
    bob overhears #1 and #3.
    #1: B sounds deeper than A.
    #3: F sounds deeper than E.
    That cost 2 coins. You have 22 coins left.

    """
  expect stall.current_round().turn == 0
}

test "one number is answered in the short way" {
  var stall = stall_in_round(thumps: six_pairs)
  expect stall.ask("ann", "overhear 2")
    == "ann overhears #2.\nD sounds deeper than C, so it's riper. You have 23 coins left.\n"
}

test "only the thumps in a list that were paid for are announced and billed" {
  var stall = stall_in_round(thumps: six_pairs)
  expect stall.ask("ann", "overhear 1 2 2") == """
    ann overhears #2.
    #1: B sounds deeper than A.
    #2: D sounds deeper than C.
    #2: D sounds deeper than C.
    That cost 1 coin. You have 23 coins left.

    """
  expect stall.news("bob") == "ann overhears #2.\n"
  expect stall.ask("ann", "overhear 2 1") == """
    #2: D sounds deeper than C.
    #1: B sounds deeper than A.
    That cost 0 coins. You have 23 coins left.

    """
  expect not stall.has_output("bob")
}

test "a list with a number that no thump has is refused whole" {
  var stall = stall_in_round(thumps: six_pairs)
  stall.expect_refusal(
    "ann",
    each("overhear 2 7", "overhear 0 2", "overhear 2 -1"),
    "There's no thump with that number. `look` lists them.",
  )
  look = stall.ask("ann", "look")
  expect look.contains("ann has 24 coins") and look.contains("C ? D")
}

test "a list that costs too much is refused whole, and a shorter one can take the last coins" {
  var stall = stall_in_round()
  stall.make_ann_poor(["a b", "c d", "e f"])
  stall.expect_refusal(
    "ann",
    "overhear 1 2 3",
    "That list needs 3 coins in hand, and you have 2. Try a shorter one.",
  )
  expect stall.ask("ann", "overhear 1 2").ends_with("That cost 2 coins. You have 0 coins left.\n")
}

test "a list that's too dear says how many coins it needs" {
  // In the other two orders of A, B and C, bob's third thump would be free, and so have no number.
  orders: List<List<Melon>> = [[0, 2, 1], [2, 0, 1], [1, 0, 2], [1, 2, 0]]
  var stall = stall_in_round(orders[each(0..4)] + all_melons[3..])
  stall.make_ann_poor(["a b", "b c", "a c"])
  stall.expect_refusal(
    "ann",
    each("overhear 1 2 3", "overhear 1 1 2 3"),
    "That list needs 3 coins in hand, and you have 2. Try a shorter one.",
  )

  _ = stall.ask("ann", "overhear 1")
  stall.expect_refusal(
    "ann",
    "overhear 1 2 3",
    "That list needs 2 coins in hand, and you have 1. Try a shorter one.",
  )
  stall.expect_refusal("ann", "thump k l", no_coins_advice)
  expect stall.ask("ann", "overhear 1 3").ends_with("That cost 1 coin. You have 0 coins left.\n")
}

test "a shopper with no coins isn't told to try a shorter list" {
  var stall = stall_in_round([0, 2, 1] + all_melons[3..])
  stall.make_ann_poor(["a b", "b c", "a c"])
  expect stall.ask("ann", "thump k l").contains("You have 0 coins left.")
  stall.expect_refusal("ann", each("overhear 2 3", "overhear 2"), no_coins_advice)
}

// The different pairs among these thumps that a look shows no answer for.
fn unanswered_pairs(look: Str, numbers: [Int]) -> Int {
  var pairs = Set<Text>()
  for line in look.lines() {
    [label, a, "?", b, _] = line.words().list() else continue
    if numbers.any(number => label == "#{number}") { pairs.add([a, b].sorted().join("")) }
  }

  pairs.size
}

test "a refused list's advice agrees with what the shopper can see, and is worth following" {
  var rng = random.new(1), ranking = all_melons, purses = Set<Int>()
  for _ in 0..200 {
    rng.shuffle(edit ranking)
    few_coins = rng.below(6)  // A shopper who overheard any sooner would have little left to ask.
    var stall = stall_in_round(ranking)
    for _ in 0..40 {
      seat = stall.current_round().turn else panic("nobody buys")
      name = stall.names()[seat]
      stall.act(name, :play(:thump(all_melons[rng.below(12)], all_melons[rng.below(12)])))
      if stall.current_round().turn == seat { stall.current_round().skip_turn() }
      coins = stall.current_round().shoppers[seat].coins
      if coins > few_coins { continue }

      numbers =
        List.filled_by(2 + rng.below(9), _ => 1 + rng.below(stall.current_round().thumps.size))
      needed = unanswered_pairs(stall.ask(name, "look"), numbers)
      before = stall
      reply = stall.ask(name, "overhear {numbers.map(number => "{number}").join(" ")}")
      if needed <= coins {
        expect reply.contains("That cost ")
        continue
      }

      expect stall == before
      purses.add(coins)
      var trial = copy stall
      is_shorter_worthwhile =
        numbers.any(number => trial.ask(name, "overhear {number}").contains("so it's riper"))
      expect reply
        == if is_shorter_worthwhile {
          "! That list needs {needed} coins in hand, and you have {coins}. Try a shorter one.\n"
        } else {
          "! {no_coins_advice}\n"
        }
    }
  }

  expect [0, 1, 2, 3].filter(coins => not purses.has(coins)) == []
}

test "neither a watcher nor a buyer can overhear a list" {
  var stall = stall_in_round(thumps: six_pairs)
  _ = stall.ask("ann", "buy a")
  _ = stall.news("cy")
  stall.expect_refusal(each("ann", "cy"), "overhear 2 4", "You aren't shopping in this round.")
}

test "a look shows only the answers that the viewer knows" {
  var stall = stall_in_round()
  _ = stall.ask("ann", "thump a b")
  _ = stall.ask("bob", "thump b c")
  _ = stall.ask("ann", "buy l")
  expect stall.ask("bob", "look") == """
    You're at the test stall. Here now: ann, bob, cy.
    On the stall: A B C D E F G H I J K
      ann bought L
      bob has 28 coins
    Thumps (A > B means that A is riper):
       #1  A ? B  ann
       #2  C > B  bob
    You want rank 7 (1 is the greenest, and 12 the most overripe).
    Your turn: thump two melons, or buy one.

    """
}

test "a look fills in a rival's thump once the viewer could work it out" {
  var stall = stall_in_round()
  _ = stall.ask("ann", "thump a b")
  _ = stall.ask("bob", "thump a c")
  expect stall.ask("ann", "look").contains("#2  A ? C  bob")
  _ = stall.ask("ann", "thump b c")
  expect stall.ask("ann", "look").contains("#2  C > A  bob")
  expect stall.ask("bob", "look").contains("#3  B ? C  ann")
}

test "the odds count what the shopper heard, and not what a rival did" {
  var stall = stall_in_round()
  _ = stall.ask("ann", "thump a b")
  expect stall.ask("bob", "odds").starts_with("Rankings that fit what you've heard: 479,001,600\n")
  _ = stall.ask("bob", "buy c")

  // At rank 6, A leaves six places for B, and B leaves five for A. The rest go in 10! ways.
  lines = stall.ask("ann", "odds").lines().map(line => "{line}")
  expect (lines[..4] + lines[12..]).join("\n") == """
    Rankings that fit what you've heard: 239,500,800
    melon  has rank 6 in  chance  worth
        A     21,772,800    9.0%   14.5
        D     19,958,400    8.3%   13.3
        B     18,144,000    7.5%   12.1
        C     19,958,400    8.3%   13.3  sold
    """
}

test "the last purchase reveals the ranking, and who was wise or lucky" {
  var stall = stall_in_round()
  _ = stall.ask("ann", "buy e")
  for other in "abcdfhijkl".chars { _ = stall.ask("bob", "thump g {other}") }
  expect stall.ask("bob", "buy g") == """
    bob buys G.
    The melons are cut open!
       rank   1  2  3  4  5  6  7  8  9 10 11 12
      green   A  B  C  D  E  F  G  H  I  J  K  L  overripe
    bob wanted rank 7, and bought G, which is rank 7: WISE
      Rankings that fit and made it right: 86,400 of 172,800 (50.0%)
      It was worth 65.0, a good buy.
      Score: 100 + 10 coins = 110
    ann wanted rank 6, and bought E, which is rank 5: LUCKY
      Rankings that fit and made it right: 39,916,800 of 479,001,600 (8.3%)
      It was worth 13.3, a long shot.
      Score: 30 + 30 coins = 60
    bob wins!
    Type `start` for another round.

    """
  expect stall.ask("cy", "start").contains("You have 30 coins.")
}

test "equal scores tie, and a buyer who has left still counts" {
  var stall = stall_in_round()
  _ = stall.ask("ann", "buy f")
  stall.leave("ann")
  expect stall.ask("bob", "buy g").contains("It's a tie: ann, bob.")
}

test "a lone shopper gets a score, but isn't called the winner" {
  var stall = stall_of(["ann"])
  _ = stall.ask("ann", "start")
  results = stall.ask("ann", "buy a")
  expect results.contains("Score: ") and not results.contains("wins")
}

test "nobody wins without a melon" {
  var stall = stall_in_round()
  stall.leave("bob")
  stall.leave("ann")
  expect stall.news("cy").contains("and went home with nothing.\nNobody wins.\n")
}

test "whatever the order of play, each player is told their own wish and acts for themselves" {
  for _ in 0..20 {
    var stall = stall_of(["ann", "bob", "cy"])
    stall.act("ann", :start)
    shoppers = copy stall.current_round().shoppers
    for shopper in shoppers {
      expect stall.news(shopper.name).contains("You want rank {shopper.wants} ")
    }

    expect stall.ask(shoppers[1].name, "buy a") == "! It isn't your turn.\n"
    _ = stall.ask(shoppers[0].name, "thump a b")
    _ = stall.ask(shoppers[2].name, "overhear 1")
    expect stall.current_round().shoppers.map(shopper => shopper.coins) == [28, 30, 29]
  }
}

test "nobody can restart a round that's under way" {
  var stall = stall_in_round()
  expect stall.ask(each("ann", "cy"), "start") == "! A round is under way.\n"
}

test "a visitor who never reads is cut off, and the others aren't" {
  var stall = stall_in_round()
  for _ in 0..1000 { stall.act("cy", :look) }
  outbox = stall.take_outbox("cy")
  expect outbox.is_last and outbox.text.size < max_outbox_size + 100
  expect not stall.take_outbox("ann").is_last
}

test "regulars take the first free names, and the newest leaves first" {
  var stall = stall_of(["mabel", "bob"])
  stall.act("bob", :regulars(2))
  expect stall.news(each("mabel", "bob")) == "otis arrives.\npearl arrives.\n"
  expect stall.join("otis") fails :name_taken

  stall.leave("mabel")
  stall.act("bob", :regulars(3))
  stall.join("cy")
  expect stall.ask("bob", "look")
    .contains("Here now: bob, cy, otis (regular), pearl (regular), mabel (regular).\n")
  stall.act("cy", :regulars(1))
  expect stall.news("bob") == "mabel leaves.\npearl leaves.\n"
}

test "the sixth name is used when a person has one of the others" {
  expect stall_of(["otis"], 5).names() == ["otis", "mabel", "pearl", "rufus", "vera", "walt"]
}

test "asking for too many regulars, or for those that are there, only gets a reply" {
  var stall = stall_of(["ann", "bob"], 1)
  stall.act("ann", :regulars(5))
  stall.act("ann", :regulars(1))
  expect stall.news("ann") == """
    ! A round has room for 6 shoppers, counting people and regulars.
    The stall already has 1 regular.

    """
  expect stall.names() == ["ann", "bob", "mabel"] and not stall.has_output("bob")
}

test "regulars can't be changed during a round" {
  var stall = stall_of(["ann"], 2)
  _ = stall.ask("ann", "start")
  stall.act("ann", :regulars(each(0, 2, 3)))
  expect stall.news("ann") == "! A round is under way.\n" and stall.regular_count == 2
}

test "between rounds a regular makes room at once, and doesn't come back" {
  var stall = stall_of(["ann"], 5)
  stall.join("bob")
  expect stall.news("ann") == "bob arrives.\nvera leaves.\n"
  expect not stall.news("bob").contains("vera")
  stall.leave("bob")
  expect stall.names() == ["ann", "mabel", "otis", "pearl", "rufus"]
}

test "a stall holds six people, whatever its regulars are doing" {
  var stall = stall_of(["ann"], 5)
  is_playing = each(false, true)
  if is_playing { stall.act("ann", :start) }
  for n in 0..5 { stall.join("p{n}") }
  expect stall.join("zed") fails :stall_full
  expect stall.regular_count == if is_playing { 5 } else { 0 }
}

test "regulars aren't company for the clock, and don't keep a stall open" {
  var stall = stall_of(["ann"], 2)
  expect not stall.ask("ann", "start").contains("seconds") and stall.turn_deadline is none
  stall.join("bob")
  expect stall.news("ann") == "bob arrives.\nA turn may take 90 seconds.\n"
  stall.leave("bob")
  expect stall.turn_deadline is none
  stall.leave("ann")
  expect stall.is_deserted()
}

test "regulars play on to the results, and only then make room for those who watched" {
  var stall = stall_of(["ann"], 5)
  stall.act("ann", :start)
  stall.let_regulars_move()
  stall.join("bob")
  stall.join("cy")
  stall.act("ann", :play(:buy(stall.current_round().unsold()[0])))
  stall.let_regulars_move()

  news = stall.news("bob")
  for name in regular_names[..5] {
    expect [" thumps ", " overhears #", " buys ", " wanted rank "].all(
      deed => news.contains(name + deed)
    )
  }

  expect not news.contains("sounds deeper") and not news.contains("You want")
  expect news.ends_with("Type `start` for another round.\nvera leaves.\nrufus leaves.\n")
  stall.act("cy", :start)
  expect stall.current_round().shoppers.map(shopper => shopper.name).sorted()
    == ["ann", "bob", "cy", "mabel", "otis", "pearl"]
}

test "a regular never misses its turn, however late the server is" {
  var stall = stall_of(["ann", "bob"], 1)
  stall.act("ann", :start)
  for _ in 0..20 { stall.end_overdue_turn(Clock.monotonic() + 1h) }
  expect stall.regular_to_move() == "mabel" and not stall.news("ann").contains("mabel takes too")
}

// All that ann and cy are told, if ann thumps A and B and then buys, while bob thumps as he likes.
fn told_to_others(take stall: Stall, pairs: [(Melon, Melon)]) -> (Text, Text) {
  stall.act("ann", :play(:thump(0, 1)))
  for (first, second) in pairs {
    stall.act("bob", :play(:thump(first, second)))
    for name in ["ann", "bob", "cy"] {
      stall.act(name, :look)
      stall.act(name, :play(:odds))
    }

    stall.act("ann", :play(:buy(0)))
  }

  stall.act("bob", :play(:overhear(1)))
  (stall.news("ann"), stall.news("cy"))
}

test "what others are told doesn't depend on a shopper's answers or wish" (seed: u8) {
  var rng = random.new(seed), other = all_melons
  rng.shuffle(edit other[2..])
  pairs: List<(Melon, Melon)> = [(2, 3), (5, 4), (6, 11), (3, 9)]
  expect told_to_others(stall_in_round(), pairs) == told_to_others(stall_in_round(other, 9), pairs)
}

type Person = ann | bob | cy
type Event = joins(Person) | leaves(Person) | acts(Person, Action) | time_runs_out | regular_moves

fn Stall.undergo(edit self, event: Event) {
  match event {
    :joins(who) => @join("{who.name}") catch _ {}
    :leaves(who) if @names().has(who.name) => @leave(who.name)
    :acts(who, action) if @names().has(who.name) => @act(who.name, action)
    :time_runs_out => @end_overdue_turn(Clock.monotonic() + 1h)
    :regular_moves => @move_regular()
    else => {}
  }
}

test "the turn always belongs to somebody present, and time ends any round" (events: [Event; 30]) {
  var stall = stall_in_round()
  late = Clock.monotonic() + 1h
  for event in events {
    stall.undergo(event)
    if stall.round is some(round) {
      expect round.turn is some(seat) and stall.visitor(round.shoppers[seat].name).seat == seat
    }
  }

  stall.join("watcher")
  for _ in 0..3 * max_missed_turns {
    stall.let_regulars_move()
    stall.end_overdue_turn(late)
  }

  stall.let_regulars_move()
  expect stall.round is none
}

// Mostly thumps, so that rounds last until somebody's coins run out.
fn random_event(edit rng: random.Rng, stall: Stall) -> Event {
  anyone = Person.all[rng.below(Person.all.size)]
  mover = if stall.round is some(round) and round.turn is some(seat) {
    Person.from_name(round.shoppers[seat].name) else panic("that's nobody")
  } else {
    return if rng.below(3) == 0 { :acts(anyone, :start) } else { :joins(anyone) }
  }

  who = if rng.below(4) == 0 { anyone } else { mover }
  (melon, other) = (all_melons[rng.below(12)], all_melons[rng.below(12)])
  match rng.below(200) {
    0 => :leaves(anyone)
    1..=3 => :acts(who, :play(:buy(melon)))
    4..=7 => :time_runs_out
    8..=13 => :joins(anyone)
    14..=16 => :acts(anyone, :start)
    17..=22 => :acts(anyone, :play(:odds))
    23..=30 => :acts(anyone, :look)
    31..=80 => :acts(anyone, :play(:overhear(rng.below(12))))
    81..=95 => :acts(anyone, :play(:overhear_list(List.filled_by(3, _ => rng.below(12)))))
    96..=145 if stall.round is some(round) and round.shoppers.any(each => each.coins == 1) =>
      :acts(who, :play(:overhear_list(List.filled_by(10, back => round.thumps.size - back))))
    else => :acts(who, :play(:thump(melon, other)))
  }
}

// What a viewer may know of a round: each shopper's name and coins, and their own wish and answers.
fn Stall.known_to(self, viewer: Person) -> Text {
  round = @round else return ""
  own_seat = @visitors.first_where(visitor => visitor.name == viewer.name)?.seat
  purses = round.shoppers.map(shopper => (shopper.name, shopper.coins))
  seat = own_seat else return "{purses}"
  "{purses} {round.shoppers[seat].wants} {round.shoppers[seat].heard}"
}

// Plays the same events at two stalls that have different rankings and wishes, leaving out those
// that would give the viewer a different answer, or be paid for at only one stall.
// Returns all that the viewer was told at both.
fn told_at_twin_stalls(viewer: Person, seed: u64, event_count: Int) -> Text {
  var rng = random.new(seed), stall = Stall("test"), twin = Stall("test"), told = ""
  for _ in 0..event_count {
    event = random_event(edit rng, stall)
    var next = copy stall, next_twin = copy twin
    next.undergo(event)
    next_twin.undergo(event)
    while stall.round is none and next.known_to(viewer) != next_twin.known_to(viewer) {
      next_twin = twin  // Deal again.
      next_twin.undergo(event)
    }

    if next.known_to(viewer) != next_twin.known_to(viewer) { continue }
    if event is :acts(who, :play(:overhear_list(numbers)))
        and stall.names().has(who.name)
        and would_pay_for(stall, who.name, numbers) != would_pay_for(twin, who.name, numbers) {
      continue
    }

    has_ended = stall.round is not none and next.round is none
    (stall, twin) = (next, next_twin)
    if not stall.names().has(viewer.name) { continue }
    (here, there) = (stall.news(viewer.name), twin.news(viewer.name))
    news = here.cut_text("The melons are cut open!").0
    expect if has_ended {
      there.starts_with("{news}The melons are cut open!")
    } else {
      here == there
    }

    told.add(news)
  }

  told
}

test "until the melons are cut open, nothing that a player is told depends on others' secrets" {
  told = Person.all.map(viewer => told_at_twin_stalls(viewer, u64(Int(viewer)), 800)).join("")

  // The events have to reach each kind of news, or this would show little.
  kinds = [
    "Order of play",
    " arrives.",
    " leaves.",
    "You're watching",
    "misses a turn",
    "is out of this round",
    " thumps ",
    " overhears ",
    " buys ",
    "so it's riper",
    "so it's free",
    " and #",
    "That cost ",
    "That list needs ",
    " > ",
    " ? ",
    "Rankings that fit",
    "A round is under way",
  ]
  expect kinds.filter(kind => not told.contains(kind)) == []
  refusals: List<Refusal> = [
    :not_shopping,
    :not_your_turn,
    :same_melon,
    :sold,
    :too_poor,
    :no_such_thump,
  ]
  expect refusals.filter(refusal => not told.contains(view.refusal(refusal))) == []
}
