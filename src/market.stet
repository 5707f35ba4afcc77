// The stalls, which all connections share. A stall lasts as long as somebody is at it.
import rate_limit { Bucket, BucketLimit }
import shared_state { SharedState, Table, Tx, Visitor }
import tasks
import ./command { Action, Name }
import ./outbox { Outbox }
import ./refusal { Refusal }
import ./stall { Stall }

const stall_changed = tasks.Notify.new()
const regular_is_due = tasks.Notify.new()

// However many stalls have regulars, they get no more of the server than this many players would.
const max_regulars_moving = 8

// Every busy connection gets a line answered between two batches of regulars' turns, so a batch of
// one would be too slow in a flood. Every stall waits during a batch, so it can't be long either.
const max_turns_at_once = 5

// Each arrival is announced, so a flood of them would fill the shoppers' outboxes and cut them off.
const arrival_limit: BucketLimit = BucketLimit { n: 30, per: 1m, burst: 30 }

pub shared port Market = SharedState<State>

// Both tables have a row for each stall.
pub type State { stalls: Table<Text, Stall> = Table(), arrivals: Table<Text, Bucket> = Table() }

fn State.visit_tables(edit self, edit visitor: Visitor) {
  @stalls.visit(edit visitor)
  @arrivals.visit(edit visitor)
}

pub fn new() -> SharedState<State> { shared_state.new(State {}, State.visit_tables) }

// A connection's place at a stall, which is given up however the connection ends.
pub unique type Place { stall_name: Text, name: Text } cleanup leave(stall_name, name)

pub fn join(stall_name: Name, name: Name) -> Place fails Refusal {
  shared_state.change(Market, (state, tx) => {
    state.stalls.get_or_insert(stall_name, Stall(stall_name)).join(name)
    state.count_arrival(stall_name)
    tx.wake_all(changes_at(stall_name))
  })

  Place { stall_name, name }
}

// Failing undoes the whole change.
fn State.count_arrival(edit self, stall_name: Str) fails Refusal {
  now = Clock.monotonic()
  edit arrivals = @arrivals.get_or_insert(stall_name, Bucket.full(arrival_limit, now))
  if arrivals.try_take(arrival_limit, now) is :wait(_) { fail Refusal.too_busy }
}

fn leave(stall_name: Str, name: Str) {
  shared_state.change(Market, (state, tx) => {
    // allow(slow-guard): a stall has at most five regulars.
    state.stalls.at_to_edit(stall_name).leave(name)
    wake_for(edit tx, stall_name, state.stalls.at(stall_name))
    if state.stalls.at(stall_name).is_deserted() {
      state.stalls.remove(stall_name)
      state.arrivals.remove(stall_name)
    }
  })
}

// Runs until the server stops.
pub fn run_stalls() { _ = tasks.all(keep_time, play_regulars) }

fn keep_time() {
  while tasks.sleep(1s) is :woke {
    now = Clock.monotonic()
    overdue = shared_state.read(
      Market,
      state => state.stalls.keys_where((_, stall) => stall.is_overdue(now)),
    )
    for stall_name in overdue {
      tasks.isolated(() => end_overdue_turn(stall_name, now)) catch why {
        Log.line("couldn't end an overdue turn: {why}")
      }
    }
  }
}

fn end_overdue_turn(stall_name: Str, now: MonotonicTime) {
  shared_state.change(Market, (state, tx) => {
    edit stall = state.stalls.get_to_edit(stall_name) else return  // Everyone may have just left.
    stall.end_overdue_turn(now)
    wake_for(edit tx, stall_name, stall)
  })
}

// Goes round the stalls where a regular is due to move, and takes a few turns at each, so that none
// waits for another's whole round. The sleep keeps a turn that panics from being tried again
// without a break.
fn play_regulars() {
  while tasks.sleep(1ms) is :woke
      and regular_is_due.wait_until(() => not awaiting_regulars().is_empty()) {
    due = awaiting_regulars()
    tasks.each_index(due.size, max_tasks: max_regulars_moving, at => {
      tasks.isolated(() => take_regulars_turns(due[at])) catch why {
        Log.line("couldn't take a regular's turn: {why}")
      }

      _ = tasks.sleep(0s)
    })
  }
}

fn awaiting_regulars() -> List<Text> {
  shared_state.read(
    Market,
    state => state.stalls.keys_where((_, stall) => stall.regular_to_move() is not none),
  )
}

// Takes a batch of regulars' turns at one stall, and stops early at a person's turn or the results.
// A turn here is all that one regular does until the move passes to somebody else, so the last
// shopper in a round finishes its shopping in one.
fn take_regulars_turns(stall_name: Str) {
  shared_state.change(Market, (state, tx) => {
    edit stall = state.stalls.get_to_edit(stall_name) else return  // Everyone may have just left.
    for _ in 0..max_turns_at_once {
      mover = stall.regular_to_move() else break
      while stall.regular_to_move() == mover { stall.move_regular() }
    }

    wake_for(edit tx, stall_name, stall)
  })
}

// Call this after any change that could pass the turn.
fn wake_for(edit tx: Tx, stall_name: Str, stall: Stall) {
  tx.wake_all(changes_at(stall_name))
  if stall.regular_to_move() is not none { tx.wake_all(regular_is_due) }
}

fn changes_at(stall_name: Str) -> tasks.Notify { stall_changed.derive_from_text(stall_name) }

pub fn Place.act(self, action: Action) fails Refusal {
  claim before Stall.act(_, name, sent) { name == @name and sent == action }

  shared_state.change(Market, (state, tx) => {
    edit stall = state.stalls.at_to_edit(@stall_name)
    regulars_before = stall.regular_count
    stall.act(@name, action)
    wake_for(edit tx, @stall_name, stall)
    if action is :regulars(_) and stall.regular_count != regulars_before {
      state.count_arrival(@stall_name)
    }
  })
}

pub fn Place.changes(self) -> tasks.Notify { changes_at(@stall_name) }

pub fn Place.has_output(self) -> Bool {
  shared_state.read(Market, state => state.stalls.at(@stall_name).has_output(@name))
}

pub fn Place.take_outbox(self) -> Outbox {
  claim before Stall.take_outbox(_, name) { name == @name }

  shared_state.change(Market, (state, _) => state.stalls.at_to_edit(@stall_name).take_outbox(@name))
}
