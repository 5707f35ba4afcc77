// What the stall's helpers do to its visitors, in terms that its proofs can use.
part of stall

spec fn is_told(was: Visitor, now: Visitor, text: [u8]) -> Bool {
  now.name == was.name
    and now.seat == was.seat
    and now.missed_turns == was.missed_turns
    and adds_line(was.outbox, now.outbox, text)
}

spec fn is_seated(was: Visitor, now: Visitor, shoppers: [Shopper]) -> Bool {
  seat = now.seat else return false
  shoppers.find_where(shopper => shopper.name == was.name) == seat
    and now.name == was.name
    and now.missed_turns == 0
    and adds_line(was.outbox, now.outbox, view.briefing(shoppers[seat]))
}

fn admitted(take stall: Stall, name: Name) -> Stall {
  proved require stall.people_count() < max_people
  proved require every other in stall.visitors { other.name != name }

  stall.admit(name)
  stall
}

// The clock starts if a round is under way, and it wasn't running.
spec fn has_started_clock(before: Stall, after: Stall) -> Bool {
  if before.round is none or before.turn_deadline is not none { return after == before }
  (after.turn_deadline is not none) == (after.people_count() > 1)
    and after.visitors.size == before.visitors.size
    and after.regular_count == before.regular_count
    and every at, was in before.visitors { is_told(was, after.visitors[at], time_limit_notice) }
}

fn with_round(take stall: Stall, round: Round) -> Stall {
  stall.deal_in(round)
  stall
}

spec fn has_started_round(before: Stall, after: Stall) -> Bool {
  after.round is some(round) and has_begun_turn(with_round(before, round), after)
}

spec fn has_dismissed(before: Stall, after: Stall, count: Int) -> Bool {
  0 <= count <= before.regular_count
    and after.regular_count == before.regular_count - count
    and after.visitors.size == before.visitors.size - count
    and every at, now in after.visitors {
      is_told(before.visitors[at], now, view.departures(before.names(), count))
    }
}

spec fn has_begun_turn(before: Stall, after: Stall) -> Bool {
  round = after.round else return after.turn_deadline is none
  mover = round.turn else return false
  (after.turn_deadline is not none) == (after.people_count() > 1)
    and after.visitors.size == before.visitors.size
    and after.regular_count == before.regular_count
    and every at, was in before.visitors {
      is_told(was, after.visitors[at], view.turn(round.shoppers[mover].name, was.seat == mover))
    }
}

proof fn each_is_dealt_in_once(stall: Stall, shoppers: [Shopper]) {
  spec dealt = shoppers.map(shopper => shopper.name)
  spec present = stall.visitors.map(visitor => "{visitor.name}")

  require is_permutation(dealt, present)

  claim every seat, dealt_in in shoppers {
    shoppers.find_where(shopper => shopper.name == dealt_in.name) == seat
      and any visitor in stall.visitors { visitor.name == dealt_in.name }
  }
}
