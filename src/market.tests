import tasks

with Market = new()

fn Place.news(self) -> Text { @take_outbox().text }

// Returns ann's and bob's places, in a round with four regulars.
fn start_with_regulars() -> List<Place> {
  places = [join("test", "ann"), join("test", "bob")]
  places[0].act(:regulars(4))
  places[0].act(:start)
  places
}

fn is_persons_turn() -> Bool {
  shared_state.read(Market, state => state.stalls.at("test").regular_to_move() is none)
}

type Rival = bob | cy
type Step = arrive(Rival) | depart(Rival) | act(Rival, Action)

fn take_step(edit rivals: List<Place>, step: Step) {
  match step {
    :arrive(who) => rivals.push(join("test", "{who.name.repeat(5)}") catch _ { return })
    :depart(who) => rivals.retain(place => not place.name.starts_with(who.name))
    :act(who, action) => if rivals.first_where(place => place.name.starts_with(who.name))
        is some(place) {
      place.act(action) catch :too_busy {}
      _ = place.news()
    }
  }
}

test "a stall lets in 30 arrivals at once, and then one every two seconds" {
  ann = join("porch", "ann")
  for _ in 0..29 {
    expect join("porch", "ann") fails :name_taken  // This isn't an arrival.
    _ = join("porch", "bob")
  }

  _ = ann.news()
  expect join("porch", "cy") fails :too_busy
  _ = join("yard", "cy")
  _ = tasks.sleep(1900ms)
  expect join("porch", "cy") fails :too_busy
  _ = tasks.sleep(100ms)
  _ = join("porch", "cy")
  expect join("porch", "cy") fails :too_busy
  expect ann.news() == "cy arrives.\ncy leaves.\n"
}

test "each change in the number of regulars counts as one arrival" {
  ann = join("porch", "ann")
  ann.act(:regulars(5))
  bob = join("porch", "bob")  // Vera makes room, which doesn't count.
  for n in 0..27 {
    ann.act(:regulars(5))  // This is too many.
    for _ in 0..2 {
      ann.act(:regulars(if n % 2 == 0 { 1 } else { 4 }))
    }
  }

  _ = (ann.news(), bob.news())
  expect ann.act(:regulars(each(0, 2))) fails :too_busy
  expect join("porch", "cy") fails :too_busy
  ann.act(:regulars(1))
  expect ann.news() == "The stall already has 1 regular.\n"
  _ = tasks.sleep(2s)
  ann.act(:regulars(2))
  expect bob.news() == "otis arrives.\n"
}

test "nothing is kept of a deserted stall" {
  join("porch", "ann").act(:regulars(each(0, 3)))
  expect shared_state.read(Market, state => state.stalls.size() + state.arrivals.size()) == 0
}

test "regulars move within a second, however the turn comes to them" {
  tasks.cancel_when(
    () => for _ in 0..10 {
      var places = start_with_regulars()
      _ = tasks.sleep(1s)
      expect is_persons_turn()

      for place in places { place.act(:play(:thump(0, 1))) }
      _ = tasks.sleep(1s)
      expect is_persons_turn()

      _ = tasks.sleep(92s)
      expect places[0].news().count("misses a turn") == 1 and is_persons_turn()

      places[0].act(:look)
      mover = if places[0].news().contains("Your turn") { 0 } else { 1 }
      _ = places.remove(mover)
      _ = tasks.sleep(1s)
      expect is_persons_turn()
    },
    run_stalls,
  )
}

test "nothing that others do for a minute, however often, cuts off a shopper who isn't reading" (
  opening: [Step; 2],
  routine: [Step; 4],
) {
  set_time_limit(120s)
  ann = join("test", "ann")
  var rivals = List<Place>()
  for step in opening { take_step(edit rivals, step) }
  if each(true, false) { ann.act(:start) }
  tasks.cancel_when(
    () => for _ in 0..2000 {
      for step in routine { take_step(edit rivals, step) }
      _ = tasks.sleep(30ms)
    },
    play_regulars,
  )

  expect not ann.take_outbox().is_last
}
