// The people at a stall: how they come and go, and what they see when they look.
part of stall

// How many people a stall holds. It can't be more than this, since `start` deals them all in.
const max_people = max_shoppers

pub fn Stall.is_deserted(self) -> Bool { @people_count() == 0 }

fn Stall.people_count(self) -> Size { @visitors.size - @regular_count }

pub fn Stall.join(edit self, name: Name) fails Refusal {
  claim succeeds
    == ((old self).people_count() < max_people
      and every other in old @visitors { other.name != name })

  // Only regulars make room, and only between rounds.
  claim if succeeds {
    @people_count() == (old self).people_count() + 1
      and @regular_count
        == if @round is none {
          min(old @regular_count, max_shoppers - @people_count())
        } else {
          old @regular_count
        }
  }

  // Taking the name of a shopper who has gone doesn't give you their seat.
  claim if succeeds { @visitor(name).seat is none }
  claim @round == old @round
  claim old @turn_deadline is none or @turn_deadline == old @turn_deadline
  claim if succeeds {
    has_started_clock(after_admit(old self, name), self)
  } else {
    self == old self
  }

  if @visitors.any(visitor => visitor.name == name) { fail Refusal.name_taken }
  if @people_count() >= max_people { fail Refusal.stall_full }

  @admit(name)
  if @round is not none and @turn_deadline is none {
    @restart_clock()
    @announce_time_limit()
  }
}

// The proof of secrecy repeats these lines, in `admit_at_both`.
fn Stall.admit(edit self, name: Name) {
  proved require @people_count() < max_people and every other in @visitors { other.name != name }

  @announce(view.arrival(name))
  if @round is none { @make_room(@people_count() + 1) }
  @visitors.insert(@people_count(), Visitor { name })
  @tell(name, @look(name))
}

pub fn Stall.leave(edit self, name: Str) {
  require not @is_regular(name)
  claim @people_count() == (old self).people_count() - 1

  // Only the one who leaves is sent home, and nobody else gets more time by it.
  claim if old @round is some(was) and @round is some(now) {
    (@turn_deadline is none or @turn_deadline == old @turn_deadline or has_turn(was, name))
      and spares_others(was, now, name)
  }

  claim if old @round is some(was) and @round is none { is_last_shopper(was, name) }

  at = @visitors.find_where(visitor => visitor.name == name) else panic("nobody leaves twice")
  seat = @visitors.remove(at).seat
  @announce(view.departure(name))
  spec stayed = @visitors
  prove if keeps_moving(old self) and @round is some(round) {
    every other, shopper in round.shoppers {
      if shopper.is_shopping() and seat != other {
        any visitor in stayed {
          visitor.seat == other and visitor.missed_turns < max_missed_turns
        }
      }
    }
  }

  if seat is some(vacated) { @send_home(vacated) }
  prove if keeps_moving(old self) and @round is some(round) { is_attended(round, @visitors) }
  if not @has_company() { @turn_deadline = none }
}

fn Stall.look(self, name: Str) -> Text {
  claim if @round is some(round) { result.ends_with(view.look(round, @visitor(name).seat)) }

  names = @names()
  header = view.roll_call(@name, names[..@people_count()], names[@people_count()..])
  round = @round else return "{header}\n{view.hint}"
  seat = @visitor(name).seat
  aside = if seat is none { "\n{view.watching}" } else { "" }
  "{header}{aside}\n{view.look(round, seat)}"
}
