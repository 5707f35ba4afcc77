test "regulars take the first free names, and the newest leaves first" {
  var stall = stall_of(["mabel", "bob"])
  stall.act("bob", :regulars(2))
  expect stall.news(each("mabel", "bob")) == "otis arrives.\npearl arrives.\n"
  expect stall.join("otis") fails :name_taken

  stall.leave("mabel")
  stall.act("bob", :regulars(3))
  stall.join("cy")
  expect stall.ask("bob", "look")
    .contains("Here now: bob, cy, otis (regular), pearl (regular), mabel (regular).\n")
  stall.act("cy", :regulars(1))
  expect stall.news("bob") == "mabel leaves.\npearl leaves.\n"
}

test "the sixth name is used when a person has one of the others" {
  expect stall_of(["otis"], 5).names() == ["otis", "mabel", "pearl", "rufus", "vera", "walt"]
}

test "asking for too many regulars, or for those that are there, only gets a reply" {
  var stall = stall_of(["ann", "bob"], 1)
  stall.act("ann", :regulars(5))
  stall.act("ann", :regulars(1))
  expect stall.news("ann") == """
    ! A round has room for 6 shoppers, counting people and regulars.
    The stall already has 1 regular.

    """
  expect stall.names() == ["ann", "bob", "mabel"] and not stall.has_output("bob")
}

test "regulars can't be changed during a round" {
  var stall = stall_of(["ann"], 2)
  _ = stall.ask("ann", "start")
  stall.act("ann", :regulars(each(0, 2, 3)))
  expect stall.news("ann") == "! A round is under way.\n" and stall.regular_count == 2
}

test "between rounds a regular makes room at once, and doesn't come back" {
  var stall = stall_of(["ann"], 5)
  stall.join("bob")
  expect stall.news("ann") == "bob arrives.\nvera leaves.\n"
  expect not stall.news("bob").contains("vera")
  stall.leave("bob")
  expect stall.names() == ["ann", "mabel", "otis", "pearl", "rufus"]
}

test "regulars play on to the results, and only then make room for those who watched" {
  var stall = stall_of(["ann"], 5)
  stall.act("ann", :start)
  stall.let_regulars_move()
  stall.join("bob")
  stall.join("cy")
  stall.act("ann", :play(:buy(stall.current_round().unsold()[0])))
  stall.let_regulars_move()

  news = stall.news("bob")
  for name in regular_names[..5] {
    expect [" thumps ", " overhears #", " buys ", " wanted rank "].all(
      deed => news.contains(name + deed)
    )
  }

  expect not news.contains("sounds deeper") and not news.contains("You want")
  expect news.ends_with("Type `start` for another round.\nvera leaves.\nrufus leaves.\n")
  stall.act("cy", :start)
  expect stall.current_round().shoppers.map(shopper => shopper.name).sorted()
    == ["ann", "bob", "cy", "mabel", "otis", "pearl"]
}
