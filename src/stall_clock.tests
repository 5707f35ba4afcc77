test "regulars aren't company for the clock, and don't keep a stall open" {
  var stall = stall_of(["ann"], 2)
  expect not stall.ask("ann", "start").contains("seconds") and stall.turn_deadline is none
  stall.join("bob")
  expect stall.news("ann") == "bob arrives.\nA turn may take 90 seconds.\n"
  stall.leave("bob")
  expect stall.turn_deadline is none
  stall.leave("ann")
  expect stall.is_deserted()
}

test "a regular never misses its turn, however late the server is" {
  var stall = stall_of(["ann", "bob"], 1)
  stall.act("ann", :start)
  for _ in 0..20 { stall.end_overdue_turn(Clock.monotonic() + 1h) }
  expect stall.regular_to_move() == "mabel" and not stall.news("ann").contains("mabel takes too")
}

test "the turn always belongs to somebody present, and time ends any round" (events: [Event; 30]) {
  var stall = stall_in_round()
  late = Clock.monotonic() + 1h
  for event in events {
    stall.undergo(event)
    if stall.round is some(round) {
      expect round.turn is some(seat) and stall.visitor(round.shoppers[seat].name).seat == seat
    }
  }

  stall.join("watcher")
  for _ in 0..3 * max_missed_turns {
    stall.let_regulars_move()
    stall.end_overdue_turn(late)
  }

  stall.let_regulars_move()
  expect stall.round is none
}
