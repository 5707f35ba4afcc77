// Proves that what a visitor is told doesn't depend on the ranking, or on anyone else's wish or
// answers. Nothing calls this code.
//
// Each function does the same thing at two stalls, which may differ in all of those secrets, and
// claims that the viewer is told the same at both. There's one for each way that a stall can
// change. An `unfold` has the prover read a method's body, where its claims don't say who is told
// what.
part of stall

// The rounds agree on all that's public.
spec fn look_alike(a: Round, b: Round) -> Bool {
  a.thumps == b.thumps
    and a.turn == b.turn
    and a.shoppers.size == b.shoppers.size
    and every seat in 0..a.shoppers.size {
      a.shoppers[seat].name == b.shoppers[seat].name
        and a.shoppers[seat].coins == b.shoppers[seat].coins
        and a.shoppers[seat].status == b.shoppers[seat].status
    }
}

// The stalls' rounds also agree on the viewer's own wish and answers.
spec fn know_alike(a: Stall, b: Stall, viewer: Str) -> Bool {
  one = a.round else return b.round is none
  other = b.round else return false
  look_alike(one, other) and every visitor in a.visitors {
    if visitor.name == viewer and visitor.seat is some(seat) {
      one.shoppers.get(seat) == other.shoppers.get(seat)
    }
  }
}

// The same people are at both stalls, and the viewer has been told the same.
spec fn told_alike(a: Stall, b: Stall, viewer: Str) -> Bool {
  a.name == b.name
    and a.regular_count == b.regular_count
    and (a.turn_deadline is none) == (b.turn_deadline is none)
    and a.visitors.size == b.visitors.size
    and every at in 0..a.visitors.size {
      a.visitors[at].name == b.visitors[at].name
        and a.visitors[at].seat == b.visitors[at].seat
        and a.visitors[at].missed_turns == b.visitors[at].missed_turns
        and (a.visitors[at].name != viewer or a.visitors[at].outbox == b.visitors[at].outbox)
    }
}

// The viewer may only be told something different if the round has just ended, or if what they're
// allowed to know has come out differently, as when they've overheard two different answers.
spec fn has_kept_secrets(before: Stall, a: Stall, b: Stall, viewer: Str) -> Bool {
  (before.round is not none and a.round is none)
    or not know_alike(a, b, viewer)
    or told_alike(a, b, viewer)
}

pub fn join_at_both(edit a: Stall, edit b: Stall, viewer: Str, name: Name) {
  proved require know_alike(a, b, viewer) and told_alike(a, b, viewer)
  claim told_alike(a, b, viewer)

  if a.people_count() < max_people and not a.visitors.any(visitor => visitor.name == name) {
    var one = copy a, other = copy b
    admit_at_both(edit one, edit other, viewer, name)
  }

  a.join(name) catch _ {}
  b.join(name) catch _ {}
}

// This repeats `admit` a line at a time, as stall_after.stet explains.
fn admit_at_both(edit a: Stall, edit b: Stall, viewer: Str, name: Name) {
  proved require know_alike(a, b, viewer) and told_alike(a, b, viewer)
  proved require a.people_count() < max_people and every other in a.visitors { other.name != name }
  claim told_alike(a, b, viewer)
  claim a == after_admit(old a, name) and b == after_admit(old b, name)

  whole = (after_admit(a, name), after_admit(b, name))
  a.announce(view.arrival(name))
  b.announce(view.arrival(name))
  prove told_alike(a, b, viewer)
  if a.round is none {
    a.make_room(a.people_count() + 1)
    b.make_room(b.people_count() + 1)
  }

  prove told_alike(a, b, viewer)
  a.visitors.insert(a.people_count(), Visitor { name })
  b.visitors.insert(b.people_count(), Visitor { name })
  prove told_alike(a, b, viewer)
  prove a.names() == b.names()
  proof same_place(a, b, viewer, name)
  proof if a.round is some(one) and b.round is some(other) { same_look(one, other, none) }
  (here, there) = (a.look(name), b.look(name))

  // This step spares the prover a long search.
  prove here == there
  a.tell(name, here)
  b.tell(name, there)

  // These are the steps that `admit` takes.
  prove a == whole.0 and b == whole.1
}

pub fn leave_both(edit a: Stall, edit b: Stall, viewer: Str, name: Str) {
  proved require know_alike(a, b, viewer) and told_alike(a, b, viewer)
  claim has_kept_secrets(old a, a, b, viewer)

  proof same_place(a, b, viewer, name)
  a.leave(name)
  b.leave(name)
  prove has_kept_secrets(old a, a, b, viewer) by { unfold Stall.leave }
}

pub fn run_clock_at_both(edit a: Stall, edit b: Stall, viewer: Str, now: MonotonicTime) {
  proved require know_alike(a, b, viewer) and told_alike(a, b, viewer)
  proved require a.is_overdue(now) == b.is_overdue(now)
  claim has_kept_secrets(old a, a, b, viewer)

  proof if a.round is some(round) and round.turn is some(seat) {
    same_place(a, b, viewer, round.shoppers[seat].name)
  }

  a.end_overdue_turn(now)
  b.end_overdue_turn(now)
}

// This has a case for each action, so that a new one can't be left out. The name may be a
// regular's, so it also covers `move_regular`, which only calls `act`.
pub fn act_at_both(edit a: Stall, edit b: Stall, viewer: Str, name: Str, action: Action) {
  proved require know_alike(a, b, viewer) and told_alike(a, b, viewer)

  // Everyone may see which thumps are paid for. For one thump the coins show that, but for a list
  // they only show how many.
  claim has_kept_secrets(old a, a, b, viewer)
    or (action is :play(:overhear_list(numbers))
      and would_pay_for(old a, name, numbers) != would_pay_for(old b, name, numbers))

  match action {
    :start => start_at_both(edit a, edit b, viewer, name)
    :look => look_at_both(edit a, edit b, viewer, name)
    :regulars(count) => set_regulars_at_both(edit a, edit b, viewer, name, count)
    :play(:odds) => count_odds_at_both(edit a, edit b, viewer, name)
    :play(:thump(first, second)) => thump_at_both(edit a, edit b, viewer, name, first, second)
    :play(:overhear(number)) => overhear_at_both(edit a, edit b, viewer, name, number)
    :play(:overhear_list(numbers)) => overhear_list_at_both(edit a, edit b, viewer, name, numbers)
    :play(:buy(melon)) => buy_at_both(edit a, edit b, viewer, name, melon)
  }
}

fn start_at_both(edit a: Stall, edit b: Stall, viewer: Str, name: Str) {
  proved require know_alike(a, b, viewer) and told_alike(a, b, viewer)
  claim has_kept_secrets(old a, a, b, viewer)

  var one = copy a, other = copy b
  a.act(name, :start)
  b.act(name, :start)

  // This step spares the prover a long search.
  prove if one.round is not none { told_alike(a, b, viewer) } by { unfold Stall.act }
  if one.round is none and a.round is some(x) and b.round is some(y) {
    deal_in_at_both(edit one, edit other, viewer, x, y)

    // So do these.
    prove has_begun_turn(one, a) and has_begun_turn(other, b)
    prove one.round == a.round and other.round == b.round
    prove if know_alike(a, b, viewer) { know_alike(one, other, viewer) }
  }
}

// This repeats `deal_in` a line at a time, as stall_after.stet explains.
fn deal_in_at_both(edit a: Stall, edit b: Stall, viewer: Str, one: Round, other: Round) {
  proved require told_alike(a, b, viewer)
  claim if know_alike(a, b, viewer) { told_alike(a, b, viewer) }
  claim a == after_deal_in(old a, one) and b == after_deal_in(old b, other)

  whole = (after_deal_in(a, one), after_deal_in(b, other))
  spec are_alike = look_alike(one, other)
  prove if are_alike { order_of_play(one) == order_of_play(other) }
  a.announce(view.opening(order_of_play(one)))
  b.announce(view.opening(order_of_play(other)))
  prove if are_alike { told_alike(a, b, viewer) }
  seat_everyone(edit a.visitors, one.shoppers)
  seat_everyone(edit b.visitors, other.shoppers)
  a.round = one
  b.round = other
  prove if are_alike {
    every at in 0..a.visitors.size { a.visitors[at].seat == b.visitors[at].seat }
  }

  if a.has_company() { a.announce_time_limit() }
  if b.has_company() { b.announce_time_limit() }

  // These are the steps that `deal_in` takes.
  prove a == whole.0 and b == whole.1
}

fn look_at_both(edit a: Stall, edit b: Stall, viewer: Str, name: Str) {
  proved require know_alike(a, b, viewer) and told_alike(a, b, viewer)
  claim told_alike(a, b, viewer)

  proof same_place(a, b, viewer, name)
  prove a.names() == b.names()
  proof if name == viewer
      and a.round is some(one)
      and b.round is some(other)
      and a.visitors.first_where(visitor => visitor.name == name) is some(visitor) {
    same_look(one, other, visitor.seat)
  }

  a.act(name, :look)
  b.act(name, :look)
}

fn set_regulars_at_both(edit a: Stall, edit b: Stall, viewer: Str, name: Str, count: RegularCount) {
  proved require know_alike(a, b, viewer) and told_alike(a, b, viewer)
  claim told_alike(a, b, viewer)

  prove a.names() == b.names()
  a.act(name, :regulars(count))
  b.act(name, :regulars(count))
}

fn count_odds_at_both(edit a: Stall, edit b: Stall, viewer: Str, name: Str) {
  proved require know_alike(a, b, viewer) and told_alike(a, b, viewer)
  claim told_alike(a, b, viewer)

  proof same_place(a, b, viewer, name)
  proof if a.round is some(one) and b.round is some(other) { same_unsold(one, other) }
  a.act(name, :play(:odds))
  b.act(name, :play(:odds))
}

// A thump is paid for, or else it's free or refused, and the viewer is the thumper or somebody
// else. The viewer is told something different in each of those four cases. The prover's search
// runs out if it takes them together, so the last step splits them.
fn thump_at_both(
  edit a: Stall,
  edit b: Stall,
  viewer: Str,
  name: Str,
  first: Melon,
  second: Melon,
) {
  proved require know_alike(a, b, viewer) and told_alike(a, b, viewer)
  claim has_kept_secrets(old a, a, b, viewer)

  proof same_listener(a, b, viewer, name)

  // A sold melon is refused at both stalls or at neither.
  prove if a.round is some(one) and b.round is some(other) {
    one.is_sold(first) == other.is_sold(first) and one.is_sold(second) == other.is_sold(second)
  }

  a.act(name, :play(:thump(first, second)))
  b.act(name, :play(:thump(first, second)))

  // Coins are public, so the thump was paid for at both stalls or at neither.
  proof if a.round is not none and know_alike(a, b, viewer) {
    spec is_paid = a.round != old a.round
    prove is_paid == (b.round != old b.round) by {
      unfold Stall.act
      unfold Stall.play
    }

    prove told_alike(a, b, viewer) by {
      cases is_paid
      cases name == viewer
      unfold Stall.act
      unfold Stall.play
    }
  }
}

// This has the same four cases. It's apart from a thump's proof because the prover's search also
// runs out if one function covers both moves.
fn overhear_at_both(edit a: Stall, edit b: Stall, viewer: Str, name: Str, number: Int) {
  proved require know_alike(a, b, viewer) and told_alike(a, b, viewer)
  claim has_kept_secrets(old a, a, b, viewer)

  proof same_listener(a, b, viewer, name)
  a.act(name, :play(:overhear(number)))
  b.act(name, :play(:overhear(number)))
  proof if a.round is not none and know_alike(a, b, viewer) {
    spec is_paid = a.round != old a.round
    prove is_paid == (b.round != old b.round) by {
      unfold Stall.act
      unfold Stall.play
    }

    prove told_alike(a, b, viewer) by {
      cases is_paid
      cases name == viewer
      unfold Stall.act
      unfold Stall.play
    }
  }
}

fn buy_at_both(edit a: Stall, edit b: Stall, viewer: Str, name: Str, melon: Melon) {
  proved require know_alike(a, b, viewer) and told_alike(a, b, viewer)
  claim has_kept_secrets(old a, a, b, viewer)

  proof same_place(a, b, viewer, name)
  a.act(name, :play(:buy(melon)))
  b.act(name, :play(:buy(melon)))
}

// A regular's move doesn't depend on the ranking, or on anyone else's wish or answers.
pub proof fn regulars_never_cheat(a: Round, b: Round, seat: Seat) {
  require look_alike(a, b), seat < a.shoppers.size, a.shoppers[seat] == b.shoppers[seat]
  claim regular.next_move(a, seat) == regular.next_move(b, seat)

  same_unsold(a, b)
}

// A name picks out the same visitor at both stalls.
proof fn same_place(a: Stall, b: Stall, viewer: Str, name: Str) {
  require told_alike(a, b, viewer)
  claim a.visitors.find_where(visitor => visitor.name == name)
    == b.visitors.find_where(visitor => visitor.name == name)
}

// What holds at both stalls before a player asks about a pair. If that player is the viewer, they
// know the same at both and it's true at both, so a free answer is the same at both too.
proof fn same_listener(a: Stall, b: Stall, viewer: Str, name: Str) {
  require know_alike(a, b, viewer), told_alike(a, b, viewer)
  claim a.visitors.find_where(visitor => visitor.name == name)
    == b.visitors.find_where(visitor => visitor.name == name)
  claim if a.round is some(one)
      and b.round is some(other)
      and a.visitors.first_where(visitor => visitor.name == name)?.seat is some(seat) {
    deduces_truly(one, seat)
      and deduces_truly(other, seat)
      and (name != viewer or one.shoppers[seat] == other.shoppers[seat])
  }

  if a.round is some(one)
      and b.round is some(other)
      and a.visitors.first_where(visitor => visitor.name == name)?.seat is some(seat) {
    // Each stall has its own ranking, so this is needed of both.
    deductions_are_true(one, seat)
    deductions_are_true(other, seat)
  }
}

proof fn same_unsold(a: Round, b: Round) {
  require look_alike(a, b)
  claim a.unsold() == b.unsold()

  filter_same(all_melons, melon => not a.is_sold(melon), melon => not b.is_sold(melon))
}

proof fn same_look(a: Round, b: Round, viewer: Seat?) {
  require look_alike(a, b)
  require if viewer is some(seat) {
    seat < a.shoppers.size and a.shoppers[seat] == b.shoppers[seat]
  }

  claim view.look(a, viewer) == view.look(b, viewer)

  same_unsold(a, b)
  prove a.shoppers.map(shopper => shopper.standing())
    == b.shoppers.map(shopper => shopper.standing())
}
