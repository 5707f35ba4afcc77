// The terms that the stall's claims use. None of this runs in the server.
part of stall

spec fn has_same_people(before: Stall, after: Stall) -> Bool {
  after.people_count() == before.people_count()
    and every at in 0..before.people_count() { after.visitors[at].name == before.visitors[at].name }
}

// Whoever keeps another person waiting is on the clock, and has only so many turns left to miss.
spec fn keeps_moving(stall: Stall) -> Bool {
  round = stall.round else return stall.turn_deadline is none
  round.turn is not none
    and (stall.turn_deadline is not none) == (stall.people_count() > 1)
    and is_attended(round, stall.visitors)
}

spec fn is_attended(round: Round, visitors: [Visitor]) -> Bool {
  every seat, shopper in round.shoppers {
    if shopper.is_shopping() {
      any visitor in visitors {
        visitor.seat == seat and visitor.missed_turns < max_missed_turns
      }
    }
  }
}

// The shopper whose turn it was has spent coins or stopped shopping, or else the round is over.
spec fn has_got_on(before: Stall, after: Stall) -> Bool {
  was = before.round else return false
  seat = was.turn else return false
  now = after.round else return true
  mover = now.shoppers.get(seat) else return false
  mover.coins < was.shoppers[seat].coins or not mover.is_shopping()
}

// Nothing that a player types can spend another's coins, buy for them or cut their turn short.
spec fn leaves_others_alone(before: Stall, after: Stall, name: Str) -> Bool {
  was = before.round else return true
  now = after.round else return is_last_shopper(was, name)
  spares_others(was, now, name)
    and (has_turn(was, name) or after.turn_deadline == before.turn_deadline)
}

spec fn spares_others(was: Round, now: Round, name: Str) -> Bool {
  (has_turn(was, name) or now.turn == was.turn)
    and every seat, other in was.shoppers { other.name == name or now.shoppers.get(seat) == other }
}

spec fn is_last_shopper(round: Round, name: Str) -> Bool {
  every other in round.shoppers { other.name == name or not other.is_shopping() }
}

spec fn has_turn(round: Round, name: Str) -> Bool {
  round.turn is some(mover) and round.shoppers[mover].name == name
}

spec fn accepts_list(stall: Stall, own_seat: Seat?, numbers: [Int]) -> Bool {
  round = stall.round else return false
  own_seat is some(seat)
    and round.shoppers.get(seat) is some(own)
    and can_overhear(own, round.thumps, numbers)
}

spec fn only_replies(before: Stall, after: Stall, name: Str) -> Bool {
  after.round == before.round
    and after.visitors.size == before.visitors.size
    and every at, was in before.visitors {
      now = after.visitors[at]
      now == if was.name == name { Visitor { ..was, outbox: now.outbox } } else { was }
    }
}

spec fn is_told(was: Visitor, now: Visitor, text: [u8]) -> Bool {
  now.name == was.name
    and now.seat == was.seat
    and now.missed_turns == was.missed_turns
    and adds_line(was.outbox, now.outbox, text)
}

spec fn is_seated(was: Visitor, now: Visitor, shoppers: [Shopper]) -> Bool {
  seat = now.seat else return false
  shoppers.find_where(shopper => shopper.name == was.name) == seat
    and now.name == was.name
    and now.missed_turns == 0
    and adds_line(was.outbox, now.outbox, view.briefing(shoppers[seat]))
}

// The clock starts if a round is under way, and it wasn't running.
spec fn has_started_clock(before: Stall, after: Stall) -> Bool {
  if before.round is none or before.turn_deadline is not none { return after == before }
  (after.turn_deadline is not none) == (after.people_count() > 1)
    and after.visitors.size == before.visitors.size
    and after.regular_count == before.regular_count
    and every at, was in before.visitors { is_told(was, after.visitors[at], time_limit_notice) }
}

spec fn has_started_round(before: Stall, after: Stall) -> Bool {
  after.round is some(round) and has_begun_turn(after_deal_in(before, round), after)
}

spec fn has_dismissed(before: Stall, after: Stall, count: Int) -> Bool {
  0 <= count <= before.regular_count
    and after.regular_count == before.regular_count - count
    and after.visitors.size == before.visitors.size - count
    and every at, now in after.visitors {
      is_told(before.visitors[at], now, view.departures(newest_first(before.names(), count)))
    }
}

spec fn has_begun_turn(before: Stall, after: Stall) -> Bool {
  round = after.round else return after.turn_deadline is none
  mover = round.turn else return false
  (after.turn_deadline is not none) == (after.people_count() > 1)
    and after.visitors.size == before.visitors.size
    and after.regular_count == before.regular_count
    and every at, was in before.visitors {
      is_told(was, after.visitors[at], view.turn(round.shoppers[mover].name, was.seat == mover))
    }
}

proof fn each_is_dealt_in_once(stall: Stall, shoppers: [Shopper]) {
  spec dealt = shoppers.map(shopper => shopper.name)
  spec present = stall.visitors.map(visitor => "{visitor.name}")

  require is_permutation(dealt, present)

  claim every seat, dealt_in in shoppers {
    shoppers.find_where(shopper => shopper.name == dealt_in.name) == seat
      and any visitor in stall.visitors { visitor.name == dealt_in.name }
  }
}
