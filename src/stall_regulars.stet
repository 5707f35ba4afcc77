// How a stall's regulars come and go, and take their turns. regular.stet chooses their moves.
part of stall

const regular_names: List<Name> = ["mabel", "otis", "pearl", "rufus", "vera", "walt"]

fn Stall.is_regular(self, name: Str) -> Bool {
  @visitors[@people_count()..].any(visitor => visitor.name == name)
}

fn Stall.set_regulars(edit self, name: Str, count: RegularCount) {
  if @people_count() + count > max_shoppers {
    @refuse(name, :too_many_shoppers)
  } else if count > @regular_count {
    @call_regulars(count - @regular_count)
  } else if count < @regular_count {
    @dismiss_regulars(@regular_count - count)
  } else {
    @tell(name, view.same_regulars(count))
  }
}

fn Stall.call_regulars(edit self, count: Size) {
  proved require @visitors.size + count <= max_shoppers
  spec called = newcomers((old self).names(), count)
  claim @regular_count == old @regular_count + count
    and @visitors.size == old @visitors.size + count
  claim every at, was in old @visitors { is_told(was, @visitors[at], view.arrivals(called)) }
  claim every at in old @visitors.size..@visitors.size {
    @visitors[at] == new_regular(called[at - old @visitors.size])
  }

  names = newcomers(@names(), count)
  @announce(view.arrivals(names))
  @visitors.append(names.map(new_regular))
  @regular_count += count
}

fn newcomers(taken: [Text], count: Size) -> List<Name> {
  claim result.size == count and every name in result { not taken.has(name) }
  claim every j in 0..count {
    every i in 0..j { result[i] != result[j] }
  }

  copy regular_names.filter(name => not taken.has(name))[..count]
}

// A regular has no connection, so its outbox is closed from the start.
fn new_regular(name: Name) -> Visitor { Visitor { name, outbox: Outbox { is_last: true } } }

// The newest leave first.
fn Stall.dismiss_regulars(edit self, count: Size) {
  claim has_dismissed(old self, self, count)

  notice = view.departures(newest_first(@names(), count))
  @regular_count -= count
  @visitors.truncate(@visitors.size - count)
  @announce(notice)
}

// The last `count` of a stall's names, which are its newest regulars.
fn newest_first(names: [Text], count: Size) -> List<Text> { names.last_items(count).reversed() }

// Keeps only as many regulars as could play a round with this many people.
fn Stall.make_room(edit self, people: Size) {
  spec too_many = people + old @regular_count - max_shoppers
  claim if too_many > 0 { has_dismissed(old self, self, too_many) } else { self == old self }

  excess = people + @regular_count - max_shoppers
  if excess > 0 { @dismiss_regulars(excess) }
}

// The regular whose turn it is.
pub fn Stall.regular_to_move(self) -> Text? {
  claim (result is not none)
    == (@round is some(playing)
      and any at in @people_count()..@visitors.size { has_turn(playing, @visitors[at].name) })

  round = try @round
  name = round.shoppers[try round.turn].name
  if @is_regular(name) { name } else { none }
}

// If it's a regular's turn, this makes one move for it, in the same way as for a person.
pub fn Stall.move_regular(edit self) {
  // It's the move that the regular chose from its own seat.
  claim before Stall.act(_, name, action) {
    (old self).regular_to_move() == name
      and old @round is some(round)
      and round.turn is some(seat)
      and action == :play(regular.next_move(round, seat))
  }

  // Each move costs the regular coins or ends its shopping, so it can't hold up the round.
  claim if keeps_moving(old self) and (old self).regular_to_move() is not none {
    has_got_on(old self, self)
  }

  name = @regular_to_move() else return
  seat = @current_round().turn else panic("it's this regular's turn")
  move = regular.next_move(@current_round(), seat)
  prove if keeps_moving(self) { @visitor(name).seat == seat }
  spec chosen = move
  @act(name, :play(move))
  prove if keeps_moving(old self) and chosen is :buy(_) { has_got_on(old self, self) } by {
    unfold Stall.act
    unfold Stall.play
  }
}
