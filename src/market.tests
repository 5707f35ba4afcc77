import tasks

with Market = new()

test "a stall lets in 30 arrivals at once, and then one every two seconds" {
  ann = join("porch", "ann")
  for _ in 0..29 {
    expect join("porch", "ann") fails :name_taken  // This isn't an arrival.
    _ = join("porch", "bob")
  }

  _ = ann.take_outbox()
  expect join("porch", "cy") fails :too_busy
  _ = join("yard", "cy")
  _ = tasks.sleep(1900ms)
  expect join("porch", "cy") fails :too_busy
  _ = tasks.sleep(100ms)
  _ = join("porch", "cy")
  expect join("porch", "cy") fails :too_busy
  expect ann.take_outbox().text == "cy arrives.\ncy leaves.\n"
}

test "nothing is kept of a deserted stall" {
  _ = join("porch", "ann")
  expect shared_state.read(Market, state => state.stalls.size() + state.arrivals.size()) == 0
}

fn Place.news(self) -> Text { @take_outbox().text }

// Returns ann's and bob's places, in a round with four regulars.
fn start_with_regulars() -> List<Place> {
  places = [join("test", "ann"), join("test", "bob")]
  places[0].act(:regulars(4))
  places[0].act(:start)
  places
}

fn is_persons_turn() -> Bool {
  shared_state.read(Market, state => state.stalls.at("test").regular_to_move() is none)
}

test "regulars move within a second, however the turn comes to them" {
  tasks.cancel_when(
    () => for _ in 0..10 {
      var places = start_with_regulars()
      _ = tasks.sleep(1s)
      expect is_persons_turn()

      for place in places { place.act(:play(:thump(0, 1))) }
      _ = tasks.sleep(1s)
      expect is_persons_turn()

      _ = tasks.sleep(92s)
      expect places[0].news().count("misses a turn") == 1 and is_persons_turn()

      places[0].act(:look)
      mover = if places[0].news().contains("Your turn") { 0 } else { 1 }
      _ = places.remove(mover)
      _ = tasks.sleep(1s)
      expect is_persons_turn()
    },
    run_stalls,
  )
}

type Rival = bob | cy
type Step = arrive(Rival) | depart(Rival) | act(Rival, Action)

fn take_step(edit rivals: List<Place>, step: Step) {
  match step {
    :arrive(who) => rivals.push(join("test", "{who.name.repeat(5)}") catch _ { return })
    :depart(who) => rivals.retain(place => not place.name.starts_with(who.name))
    :act(who, action) => if rivals.first_where(place => place.name.starts_with(who.name))
        is some(place) {
      place.act(action)
      _ = place.take_outbox()
    }
  }
}

test "nothing that others do for a minute, however often, cuts off a shopper who isn't reading" (
  opening: [Step; 2],
  routine: [Step; 4],
) {
  set_time_limit(120s)
  ann = join("test", "ann")
  var rivals = List<Place>()
  for step in opening { take_step(edit rivals, step) }
  ann.act(:start)
  for _ in 0..2000 {
    for step in routine { take_step(edit rivals, step) }
    _ = tasks.sleep(30ms)
  }

  expect not ann.take_outbox().is_last
}
