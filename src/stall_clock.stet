// The time limit on a person's turn, and what happens to somebody who misses it.
part of stall

const turn_seconds = 90
const max_missed_turns = 3
const time_limit_notice = view.time_limit(turn_seconds)

// The only person at a stall keeps nobody waiting, so they can take as long as they like.
fn Stall.restart_clock(edit self) {
  @turn_deadline = if @has_company() { Clock.monotonic() + 1s * turn_seconds } else { none }
}

fn Stall.has_company(self) -> Bool { @people_count() > 1 }

fn Stall.announce_time_limit(edit self) { @announce(time_limit_notice) }

// A regular never misses a turn, however late the server is.
pub fn Stall.is_overdue(self, now: MonotonicTime) -> Bool {
  @turn_deadline is some(deadline) and now >= deadline and @regular_to_move() is none
}

pub fn Stall.end_overdue_turn(edit self, now: MonotonicTime) {
  spec is_late = old @turn_deadline is some(deadline)
    and deadline <= now
    and (old self).regular_to_move() is none
  claim is_late or self == old self
  claim if is_late
      and old @round is some(was)
      and was.turn is some(mover)
      and @round is some(round) {
    has_passed_turn(round, mover) and every at, visitor in old @visitors {
      @visitors[at].missed_turns
        == visitor.missed_turns + Int(visitor.name == was.shoppers[mover].name)
    }
  }

  if not @is_overdue(now) { return }
  seat = @current_round().turn else panic("the clock stops with the round")
  name = @current_round().shoppers[seat].name
  @visitor(name).missed_turns += 1
  if @visitor(name).missed_turns == max_missed_turns {
    @announce(view.put_out(name, max_missed_turns))
    return @send_home(seat)
  }

  @announce(view.missed_turn(name))
  @current_round().skip_turn()
  @begin_turn()
}
