import random

// All that ann and cy are told, if ann thumps A and B and then buys, while bob thumps as he likes.
fn told_to_others(take stall: Stall, pairs: [(Melon, Melon)]) -> (Text, Text) {
  stall.act("ann", :play(:thump(0, 1)))
  for (first, second) in pairs {
    stall.act("bob", :play(:thump(first, second)))
    for name in ["ann", "bob", "cy"] {
      stall.act(name, :look)
      stall.act(name, :play(:odds))
    }

    stall.act("ann", :play(:buy(0)))
  }

  stall.act("bob", :play(:overhear(1)))
  (stall.news("ann"), stall.news("cy"))
}

// Mostly thumps, so that rounds last until somebody's coins run out.
fn random_event(edit rng: random.Rng, stall: Stall) -> Event {
  anyone = Person.all[rng.below(Person.all.size)]
  mover = if stall.round is some(round) and round.turn is some(seat) {
    Person.from_name(round.shoppers[seat].name) else panic("that's nobody")
  } else {
    return if rng.below(3) == 0 { :acts(anyone, :start) } else { :joins(anyone) }
  }

  who = if rng.below(4) == 0 { anyone } else { mover }
  (melon, other) = (all_melons[rng.below(12)], all_melons[rng.below(12)])
  match rng.below(200) {
    0 => :leaves(anyone)
    1..=3 => :acts(who, :play(:buy(melon)))
    4..=7 => :time_runs_out
    8..=13 => :joins(anyone)
    14..=16 => :acts(anyone, :start)
    17..=22 => :acts(anyone, :play(:odds))
    23..=30 => :acts(anyone, :look)
    31..=80 => :acts(anyone, :play(:overhear(rng.below(12))))
    81..=95 => :acts(anyone, :play(:overhear_list(List.filled_by(3, _ => rng.below(12)))))
    96..=145 if stall.round is some(round) and round.shoppers.any(each => each.coins == 1) =>
      :acts(who, :play(:overhear_list(List.filled_by(10, back => round.thumps.size - back))))
    else => :acts(who, :play(:thump(melon, other)))
  }
}

// What a viewer may know of a round: each shopper's name and coins, and their own wish and answers.
fn Stall.known_to(self, viewer: Person) -> Text {
  round = @round else return ""
  own_seat = @visitors.first_where(visitor => visitor.name == viewer.name)?.seat
  purses = round.shoppers.map(shopper => (shopper.name, shopper.coins))
  seat = own_seat else return "{purses}"
  "{purses} {round.shoppers[seat].wants} {round.shoppers[seat].heard}"
}

// Plays the same events at two stalls that have different rankings and wishes, leaving out those
// that would give the viewer a different answer, or be paid for at only one stall.
// Returns all that the viewer was told at both.
fn told_at_twin_stalls(viewer: Person, seed: u64, event_count: Int) -> Text {
  var rng = random.new(seed), stall = Stall("test"), twin = Stall("test"), told = ""
  for _ in 0..event_count {
    event = random_event(edit rng, stall)
    var next = copy stall, next_twin = copy twin
    next.undergo(event)
    next_twin.undergo(event)
    while stall.round is none and next.known_to(viewer) != next_twin.known_to(viewer) {
      next_twin = twin  // Deal again.
      next_twin.undergo(event)
    }

    if next.known_to(viewer) != next_twin.known_to(viewer) { continue }
    if event is :acts(who, :play(:overhear_list(numbers)))
        and stall.names().has(who.name)
        and would_pay_for(stall, who.name, numbers) != would_pay_for(twin, who.name, numbers) {
      continue
    }

    has_ended = stall.round is not none and next.round is none
    (stall, twin) = (next, next_twin)
    if not stall.names().has(viewer.name) { continue }
    (here, there) = (stall.news(viewer.name), twin.news(viewer.name))
    news = here.cut_text("The melons are cut open!").0
    expect if has_ended {
      there.starts_with("{news}The melons are cut open!")
    } else {
      here == there
    }

    told.add(news)
  }

  told
}

test "what others are told doesn't depend on a shopper's answers or wish" (seed: u8) {
  var rng = random.new(seed), other = all_melons
  rng.shuffle(edit other[2..])
  pairs: List<(Melon, Melon)> = [(2, 3), (5, 4), (6, 11), (3, 9)]
  expect told_to_others(stall_in_round(), pairs) == told_to_others(stall_in_round(other, 9), pairs)
}

test "until the melons are cut open, nothing that a player is told depends on others' secrets" {
  told = Person.all.map(viewer => told_at_twin_stalls(viewer, u64(Int(viewer)), 800)).join("")

  // The events have to reach each kind of news, or this would show little.
  kinds = [
    "Order of play",
    " arrives.",
    " leaves.",
    "You're watching",
    "misses a turn",
    "is out of this round",
    " thumps ",
    " overhears ",
    " buys ",
    "so it's riper",
    "so it's free",
    " and #",
    "That cost ",
    "That list needs ",
    " > ",
    " ? ",
    "Rankings that fit",
    "A round is under way",
  ]
  expect kinds.filter(kind => not told.contains(kind)) == []
  refusals: List<Refusal> = [
    :not_shopping,
    :not_your_turn,
    :same_melon,
    :sold,
    :too_poor,
    :no_such_thump,
  ]
  expect refusals.filter(refusal => not told.contains(view.refusal(refusal))) == []
}
