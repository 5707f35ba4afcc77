test "a stall holds six people, whatever its regulars are doing" {
  var stall = stall_of(["ann"], 5)
  is_playing = each(false, true)
  if is_playing { stall.act("ann", :start) }
  for n in 0..5 { stall.join("p{n}") }
  expect stall.join("zed") fails :stall_full
  expect stall.regular_count == if is_playing { 5 } else { 0 }
}

test "a look shows only the answers that the viewer knows" {
  var stall = stall_in_round()
  _ = stall.ask("ann", "thump a b")
  _ = stall.ask("bob", "thump b c")
  _ = stall.ask("ann", "buy l")
  expect stall.ask("bob", "look") == """
    You're at the test stall. Here now: ann, bob, cy.
    On the stall: A B C D E F G H I J K
      ann bought L
      bob has 28 coins
    Thumps (A > B means that A is riper):
       #1  A ? B  ann
       #2  C > B  bob
    You want rank 7 (1 is the greenest, and 12 the most overripe).
    Your turn: thump two melons, or buy one.

    """
}

test "a look fills in a rival's thump once the viewer could work it out" {
  var stall = stall_in_round()
  _ = stall.ask("ann", "thump a b")
  _ = stall.ask("bob", "thump a c")
  expect stall.ask("ann", "look").contains("#2  A ? C  bob")
  _ = stall.ask("ann", "thump b c")
  expect stall.ask("ann", "look").contains("#2  C > A  bob")
  expect stall.ask("bob", "look").contains("#3  B ? C  ann")
}
