import tasks

with Market = new()

type Rival = bob | cy
type Step = arrive(Rival) | depart(Rival) | act(Rival, Action)

fn take_step(edit rivals: List<Place>, step: Step) {
  match step {
    :arrive(who) => rivals.push(join("test", "{who.name.repeat(5)}") catch _ { return })
    :depart(who) => rivals.retain(place => not place.name.starts_with(who.name))
    :act(who, action) => if rivals.first_where(place => place.name.starts_with(who.name))
        is some(place) {
      place.act(action)
      _ = place.take_outbox()
    }
  }
}

test "nothing that others do for a minute, however often, cuts off a shopper who isn't reading" (
  opening: [Step; 2],
  routine: [Step; 4],
) {
  ann = join("test", "ann")
  var rivals = List<Place>()
  for step in opening { take_step(edit rivals, step) }
  ann.act(:start)
  for _ in 0..2000 {
    for step in routine { take_step(edit rivals, step) }
    _ = tasks.sleep(30ms)
  }

  expect not ann.take_outbox().is_last
}
