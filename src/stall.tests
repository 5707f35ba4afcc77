// The helpers here are shared by the tests of the stall's parts, such as stall_play.tests.
import ./melons { Rank, Ranking }
import ./outbox { max_outbox_size }

// Makes a stall that's between rounds. Nobody has any news waiting.
fn stall_of(people: [Name], regulars: RegularCount = 0) -> Stall {
  var stall = Stall("test")
  for name in people { stall.join(name) }
  stall.act(people[0], :regulars(regulars))
  stall.discard_news()
  stall
}

// Makes a stall whose round has a known deal. Ann goes first and wants rank 6, bob goes second, and
// cy watches. Ann and bob have taken turns to make any thumps. Nobody has any news waiting.
fn stall_in_round(
  ranking: Ranking = all_melons,
  bob_wants: Rank = 7,
  thumps: [Text] = [],
) -> Stall {
  var stall = stall_of(["ann", "bob"])
  stall.deal_in(Round(ranking, [("ann", 6), ("bob", bob_wants)]))
  stall.begin_turn()
  stall.join("cy")
  for at, pair in thumps {
    stall.have_thumped(if at % 2 == 0 { "ann" } else { "bob" }, pair)
  }

  stall.discard_news()
  stall
}

// Returns all that the visitor has been told since they were last asked.
fn Stall.news(edit self, name: Str) -> Text { @take_outbox(name).text }

fn Stall.discard_news(edit self) {
  for name in @names() { _ = @news(name) }
}

// Returns what the visitor is told in answer to a line.
fn Stall.ask(edit self, name: Str, line: Str) -> Text {
  :act(action) = command.parse(line) else panic("that isn't an action")
  _ = @news(name)
  @act(name, action)
  @news(name)
}

fn Stall.skip_to(edit self, name: Str) {
  while @current_round().turn != @visitor(name).seat { @current_round().skip_turn() }
}

// The shopper pays for a thump, whoever's turn it was.
fn Stall.have_thumped(edit self, name: Str, pair: Str) {
  @skip_to(name)
  expect @ask(name, "thump {pair}").contains(" thumps ")
}

fn Stall.let_regulars_move(edit self) {
  while @regular_to_move() is not none { @move_regular() }
}

type Person = ann | bob | cy
type Event = joins(Person) | leaves(Person) | acts(Person, Action) | time_runs_out | regular_moves

fn Stall.undergo(edit self, event: Event) {
  match event {
    :joins(who) => @join("{who.name}") catch _ {}
    :leaves(who) if @names().has(who.name) => @leave(who.name)
    :acts(who, action) if @names().has(who.name) => @act(who.name, action)
    :time_runs_out => @end_overdue_turn(Clock.monotonic() + 1h)
    :regular_moves => @move_regular()
    else => {}
  }
}

test "a visitor who never reads is cut off, and the others aren't" {
  var stall = stall_in_round()
  for _ in 0..1000 { stall.act("cy", :look) }
  outbox = stall.take_outbox("cy")
  expect outbox.is_last and outbox.text.size < max_outbox_size + 100
  expect not stall.take_outbox("ann").is_last
}
