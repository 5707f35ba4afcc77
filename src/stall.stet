// One stall: who is there, the round that they play, and what each of them is told.
import ./command { Action, Move, Name, RegularCount, ThumpNumbers }
import ./melons { Melon, all_melons, letter }
import ./outbox { Outbox, adds_line }
import ./regular
import ./round {
  Overheard, Refusal, Round, Seat, can_overhear, deal, deductions_are_true, has_answered,
  has_passed_turn, middle_ranks, paid_numbers,
}
import ./shopper { Shopper, overhearing_price }
import ./view

part stall_list_secrecy, stall_proof, stall_secrecy

const max_people = middle_ranks.size  // It's also the most shoppers that a round can have.
const regular_names: List<Name> = ["mabel", "otis", "pearl", "rufus", "vera", "walt"]
const turn_seconds = 90
const max_missed_turns = 3
const hint = "Type `start` when everyone's here. You can play alone. For rivals, type `regulars N`."
const time_limit_notice = "A turn may take {turn_seconds} seconds."

// A person or a regular. One who came after the round began has no seat, and only watches.
type Visitor { name: Name, seat: Seat? = none, missed_turns: Int = 0, outbox: Outbox = Outbox {} }

// A new pub method that tells anybody anything needs a proof in stall_secrecy.stet.
pub type Stall {
  name: Name,
  visitors: List<Visitor> = [],  // The people and then the regulars, each in order of arrival.
  pub readonly regular_count: Size = 0,
  round: Round? = none,
  turn_deadline: MonotonicTime? = none,
}
  claim @regular_count <= @visitors.size

  // The next round has room for everyone, and a regular never takes a person's place.
  claim @round is not none or @visitors.size <= max_people
  claim every pub method except [join, leave] { has_same_people(old self, self) }

  // A name picks out one visitor, and their seat is the one that was dealt to that name.
  claim every i, a in @visitors {
    every j, b in @visitors { i == j or a.name != b.name }
  }

  claim every visitor in @visitors {
    if visitor.seat is some(seat) {
      @round is some(round)
        and seat < round.shoppers.size
        and round.shoppers[seat].name == visitor.name
    }
  }

  // The helpers break this for a moment, so it's claimed between calls from outside.
  claim every pub method {
    if keeps_moving(old self) { keeps_moving(self) }
  }

pub table TurnedAway | advice: Str {
  name_taken         | "Somebody at that stall has that name. Try another."
  stall_full         | "That stall is full. Open another with `join NAME STALL`."
  too_busy           | "Too many have just come and gone at that stall. Try again in a moment."
}

pub fn Stall.new(name: Name) -> Stall {
  claim keeps_moving(result)

  Stall { name }
}

pub fn Stall.is_deserted(self) -> Bool { @people_count() == 0 }

fn Stall.people_count(self) -> Size { @visitors.size - @regular_count }

fn Stall.is_regular(self, name: Str) -> Bool {
  @visitors[@people_count()..].any(visitor => visitor.name == name)
}

pub fn Stall.join(edit self, name: Name) fails TurnedAway {
  claim succeeds
    == ((old self).people_count() < max_people
      and every other in old @visitors { other.name != name })

  // Only regulars make room, and only between rounds.
  claim if succeeds {
    @people_count() == (old self).people_count() + 1
      and @regular_count
        == if @round is none {
          min(old @regular_count, max_people - @people_count())
        } else {
          old @regular_count
        }
  }

  // Taking the name of a shopper who has gone doesn't give you their seat.
  claim if succeeds { @visitor(name).seat is none }
  claim @round == old @round
  claim old @turn_deadline is none or @turn_deadline == old @turn_deadline
  claim if succeeds { has_started_clock(admitted(old self, name), self) } else { self == old self }

  if @visitors.any(visitor => visitor.name == name) { fail TurnedAway.name_taken }
  if @people_count() >= max_people { fail TurnedAway.stall_full }

  @admit(name)
  if @round is not none and @turn_deadline is none {
    @restart_clock()
    @announce_time_limit()
  }
}

fn Stall.admit(edit self, name: Name) {
  proved require @people_count() < max_people and every other in @visitors { other.name != name }

  @announce("{name} arrives.")
  if @round is none { @make_room(@people_count() + 1) }
  @visitors.insert(@people_count(), Visitor { name })
  @tell(name, @look(name))
}

pub fn Stall.leave(edit self, name: Str) {
  require not @is_regular(name)
  claim @people_count() == (old self).people_count() - 1

  // Only the one who leaves is sent home, and nobody else gets more time by it.
  claim if old @round is some(was) and @round is some(now) {
    (@turn_deadline is none or @turn_deadline == old @turn_deadline or has_turn(was, name))
      and spares_others(was, now, name)
  }

  claim if old @round is some(was) and @round is none { is_last_shopper(was, name) }

  at = @visitors.find_where(visitor => visitor.name == name) else panic("nobody leaves twice")
  seat = @visitors.remove(at).seat
  @announce("{name} leaves.")
  spec stayed = @visitors
  prove if keeps_moving(old self) and @round is some(round) {
    every other, shopper in round.shoppers {
      if shopper.is_shopping() and seat != other {
        any visitor in stayed {
          visitor.seat == other and visitor.missed_turns < max_missed_turns
        }
      }
    }
  }

  if seat is some(vacated) { @send_home(vacated) }
  prove if keeps_moving(old self) and @round is some(round) { is_attended(round, @visitors) }
  if not @has_company() { @turn_deadline = none }
}

pub fn Stall.act(edit self, name: Str, action: Action) {
  // A move is made for the player who sent it, just as they sent it.
  spec own_seat = (old self).visitor(name).seat
  claim before Round.thump(_, seat, a, b) { own_seat == seat and action == :play(:thump(a, b)) }
  claim before Round.overhear(_, seat, n) { own_seat == seat and action == :play(:overhear(n)) }
  claim before Round.overhear_list(_, seat, numbers) {
    own_seat == seat and action is :play(:overhear_list(sent)) and sent == numbers
  }

  claim before Round.buy(_, seat, melon) { own_seat == seat and action == :play(:buy(melon)) }

  claim leaves_others_alone(old self, self, name)
  claim if action is :start and old @round is none { has_started_round(old self, self) }

  // A list buys no time. A refused one changes nothing, and nobody else is told of it.
  claim if action is :play(:overhear_list(numbers)) {
    @turn_deadline == old @turn_deadline
      and (accepts_list(old self, own_seat, numbers) or only_replies(old self, self, name))
  }

  // `look` and `odds` are answered from the asker's own seat.
  claim if action is :play(:odds) and own_seat is some(seat) and old @round is some(round) {
    is_told(
      (old self).visitor(name),
      @visitor(name),
      view.odds_table(round.shoppers[seat], round.unsold()),
    )
  }

  claim if action is :look {
    is_told((old self).visitor(name), @visitor(name), (old self).look(name))
  }

  match action {
    :start if @round is none => @start_round()
    :regulars(count) if @round is none => @set_regulars(name, count)
    :start | :regulars(_) => @tell(name, "! A round is under way.")
    :look => @tell(name, @look(name))
    :play(_) if @round is none => @tell(name, "! Type `start` to begin a round first.")
    :play(move) => @play(name, move) catch refusal { @tell(name, "! {refusal.advice()}") }
  }
}

fn Stall.set_regulars(edit self, name: Str, count: RegularCount) {
  if @people_count() + count > max_people {
    @tell(name, "! A round has room for {max_people} shoppers, counting people and regulars.")
  } else if count > @regular_count {
    @call_regulars(count - @regular_count)
  } else if count < @regular_count {
    @dismiss_regulars(@regular_count - count)
  } else {
    @tell(name, "The stall already has {count.with_noun("regular", "regulars")}.")
  }
}

fn Stall.call_regulars(edit self, count: Size) {
  proved require @visitors.size + count <= max_people
  spec called = newcomers((old self).names(), count)
  claim @regular_count == old @regular_count + count
    and @visitors.size == old @visitors.size + count
  claim every at, was in old @visitors { is_told(was, @visitors[at], view.arrivals(called)) }
  claim every at in old @visitors.size..@visitors.size {
    @visitors[at] == new_regular(called[at - old @visitors.size])
  }

  names = newcomers(@names(), count)
  @announce(view.arrivals(names))
  @visitors.append(names.map(new_regular))
  @regular_count += count
}

fn newcomers(taken: [Text], count: Size) -> List<Name> {
  claim result.size == count and every name in result { not taken.has(name) }
  claim every j in 0..count {
    every i in 0..j { result[i] != result[j] }
  }

  copy regular_names.filter(name => not taken.has(name))[..count]
}

// A regular has no connection, so its outbox is closed from the start.
fn new_regular(name: Name) -> Visitor { Visitor { name, outbox: Outbox { is_last: true } } }

// The newest leave first.
fn Stall.dismiss_regulars(edit self, count: Size) {
  claim has_dismissed(old self, self, count)

  notice = view.departures(@names(), count)
  @regular_count -= count
  @visitors.truncate(@visitors.size - count)
  @announce(notice)
}

// Keeps only as many regulars as could play a round with this many people.
fn Stall.make_room(edit self, people: Size) {
  spec too_many = people + old @regular_count - max_people
  claim if too_many > 0 { has_dismissed(old self, self, too_many) } else { self == old self }

  excess = people + @regular_count - max_people
  if excess > 0 { @dismiss_regulars(excess) }
}

fn Stall.look(self, name: Str) -> Text {
  claim if @round is some(round) { result.ends_with(view.look(round, @visitor(name).seat)) }

  header = "You're at the {@name} stall. Here now: {view.roll_call(@names(), @people_count())}."
  round = @round else return "{header}\n{hint}"
  seat = @visitor(name).seat
  aside = if seat is none { "\nYou're watching this round, and can play in the next." } else { "" }
  "{header}{aside}\n{view.look(round, seat)}"
}

fn Stall.start_round(edit self) {
  claim keeps_moving(self) and has_started_round(old self, self)

  // Everyone is dealt in, whether a person or a regular.
  claim @visitors.size == old @visitors.size and @regular_count == old @regular_count
  claim every at, was in old @visitors {
    @visitors[at].name == was.name and @visitors[at].seat is not none
  }

  round = deal(@names())
  proof each_is_dealt_in_once(self, round.shoppers)
  @deal_in(round)
  prove @round is some(dealt) and is_attended(dealt, @visitors)
  @begin_turn()
}

fn Stall.deal_in(edit self, take round: Round) {
  claim @round == old round and @visitors.size == old @visitors.size
  claim every at, was in old @visitors {
    @visitors[at].name == was.name
      and @visitors[at].missed_turns == 0
      and @visitors[at].seat is not none
      and @visitors[at].seat == (old round).shoppers.find_where(shopper => shopper.name == was.name)
  }

  @announce(view.opening(order_of_play(round)))
  seat_everyone(edit @visitors, round.shoppers)
  @round = round
  if @has_company() { @announce_time_limit() }
}

fn order_of_play(round: Round) -> List<Text> { round.shoppers.map(shopper => shopper.name) }

fn seat_everyone(edit visitors: [Visitor], shoppers: [Shopper]) {
  claim every at, was in old visitors { is_seated(was, visitors[at], shoppers) }

  for edit visitor in visitors {
    seat = shoppers.find_where(shopper => shopper.name == visitor.name)
      else panic("everyone is dealt in")
    visitor.seat = seat
    visitor.missed_turns = 0
    visitor.outbox.add(view.briefing(shoppers[seat]))
  }
}

fn Stall.play(edit self, name: Str, move: Move) fails Refusal {
  claim leaves_others_alone(old self, self, name)
  claim has_same_people(old self, self)
  claim if keeps_moving(old self) { keeps_moving(self) }

  seat = @visitor(name).seat else fail Refusal.not_shopping
  match move {
    :odds =>
      @tell(name, view.odds_table(@current_round().shoppers[seat], @current_round().unsold()))
    :thump(first, second) => {
      hearing = @current_round().thump(seat, first, second)
      if not hearing.is_free {
        @announce(
          "#{@current_round().thumps.size}: {name} thumps {letter(first)} and {letter(second)}."
        )
      }

      @tell(name, view.hearing(@current_round().shoppers[seat], hearing))
      if hearing.is_free { @tell(name, "It's still your turn.") } else { @begin_turn() }
    }
    :overhear(number) => {
      hearing = @current_round().overhear(seat, number)
      if not hearing.is_free { @announce("{name} overhears #{number}.") }
      @tell(name, view.hearing(@current_round().shoppers[seat], hearing))
    }
    :overhear_list(numbers) => {
      overheard = @current_round().overhear_list(seat, numbers)
      @report_list(name, seat, overheard)
    }
    :buy(melon) => {
      @current_round().buy(seat, melon)
      @announce("{name} buys {letter(melon)}.")
      @begin_turn()
    }
  }
}

fn Stall.report_list(edit self, name: Str, seat: Seat, overheard: [Overheard]) {
  paid = paid_numbers(overheard)
  if not paid.is_empty() { @announce(view.overhearing(name, paid)) }
  @tell(name, view.answers(overheard))
  @tell(name, view.bill(overhearing_price * paid.size, @current_round().shoppers[seat].coins))
}

fn Stall.send_home(edit self, seat: Seat) {
  claim has_same_people(old self, self)
  claim old @round is some(was)
    and if was.turn != seat {
      @visitors == old @visitors and @turn_deadline == old @turn_deadline
    } else {
      has_begun_turn(old self, self)
    }

  had_turn = @current_round().turn == seat
  @current_round().send_home(seat)
  if had_turn { @begin_turn() }
}

// Ends the round instead, if nobody is left to take a turn.
fn Stall.begin_turn(edit self) {
  claim if (old self).current_round().turn is none { @round is none } else { @round == old @round }
  claim has_begun_turn(old self, self) and has_same_people(old self, self)

  round = @current_round()
  mover = round.turn else return @end_round()
  @restart_clock()
  name = round.shoppers[mover].name
  for edit visitor in @visitors { visitor.outbox.add(view.turn(name, visitor.seat == mover)) }
}

// The only person at a stall keeps nobody waiting, so they can take as long as they like.
fn Stall.restart_clock(edit self) {
  @turn_deadline = if @has_company() { Clock.monotonic() + 1s * turn_seconds } else { none }
}

fn Stall.has_company(self) -> Bool { @people_count() > 1 }

fn Stall.announce_time_limit(edit self) { @announce(time_limit_notice) }

// The regular whose turn it is.
pub fn Stall.regular_to_move(self) -> Text? {
  claim (result is not none)
    == (@round is some(playing)
      and any at in @people_count()..@visitors.size { has_turn(playing, @visitors[at].name) })

  round = try @round
  name = round.shoppers[try round.turn].name
  if @is_regular(name) { name } else { none }
}

// If it's a regular's turn, this makes one move for it, in the same way as for a person.
pub fn Stall.move_regular(edit self) {
  // It's the move that the regular chose from its own seat.
  claim before Stall.act(_, name, action) {
    (old self).regular_to_move() == name
      and old @round is some(round)
      and round.turn is some(seat)
      and action == :play(regular.next_move(round, seat))
  }

  // Each move costs the regular coins or ends its shopping, so it can't hold up the round.
  claim if keeps_moving(old self) and (old self).regular_to_move() is not none {
    has_got_on(old self, self)
  }

  name = @regular_to_move() else return
  seat = @current_round().turn else panic("it's this regular's turn")
  move = regular.next_move(@current_round(), seat)
  prove if keeps_moving(self) { @visitor(name).seat == seat }
  spec chosen = move
  @act(name, :play(move))
  prove if keeps_moving(old self) and chosen is :buy(_) { has_got_on(old self, self) } by {
    unfold Stall.act
    unfold Stall.play
  }

  prove if keeps_moving(old self) and chosen is :thump(_, _) { has_got_on(old self, self) } by {
    unfold Stall.act
    unfold Stall.play
  }
}

// A regular never misses a turn, however late the server is.
pub fn Stall.is_overdue(self, now: MonotonicTime) -> Bool {
  @turn_deadline is some(deadline) and now >= deadline and @regular_to_move() is none
}

pub fn Stall.end_overdue_turn(edit self, now: MonotonicTime) {
  spec is_late = old @turn_deadline is some(deadline)
    and deadline <= now
    and (old self).regular_to_move() is none
  claim is_late or self == old self
  claim if is_late
      and old @round is some(was)
      and was.turn is some(mover)
      and @round is some(round) {
    has_passed_turn(round, mover) and every at, visitor in old @visitors {
      @visitors[at].missed_turns
        == visitor.missed_turns + Int(visitor.name == was.shoppers[mover].name)
    }
  }

  if not @is_overdue(now) { return }
  seat = @current_round().turn else panic("the clock stops with the round")
  name = @current_round().shoppers[seat].name
  @visitor(name).missed_turns += 1
  if @visitor(name).missed_turns == max_missed_turns {
    @announce("{name} has missed {max_missed_turns} turns, and is out of this round.")
    return @send_home(seat)
  }

  @announce("{name} takes too long, and misses a turn.")
  @current_round().skip_turn()
  @begin_turn()
}

fn Stall.end_round(edit self) {
  claim @round is none and @turn_deadline is none and has_same_people(old self, self)
  claim before view.results(ranking, shoppers) {
    old @round is some(round) and shoppers == round.shoppers and round.revealed_ranking() == ranking
  }

  ranking = @current_round().revealed_ranking() else panic("somebody is still shopping")
  @announce(view.results(ranking, @current_round().shoppers))
  @announce("Type `start` for another round.")
  @make_room(@people_count())
  @round = none
  @turn_deadline = none
  for edit visitor in @visitors { visitor.seat = none }
}

fn Stall.current_round(self) -> edit Round { @round else panic("seats end with their round") }

fn Stall.names(self) -> List<Text> { @visitors.map(visitor => "{visitor.name}") }

pub fn Stall.has_output(self, name: Str) -> Bool { @visitor(name).outbox.text != "" }

pub fn Stall.take_outbox(edit self, name: Str) -> Outbox {
  claim any visitor in old @visitors { visitor.name == name and visitor.outbox == result }
  claim every at, was in old @visitors { was.name == name or @visitors.get(at) == was }
  claim @round == old @round and @turn_deadline == old @turn_deadline

  replace(edit @visitor(name).outbox, Outbox {})
}

fn Stall.visitor(self, name: Str) -> edit Visitor {
  @visitors.first_where(visitor => visitor.name == name)
    else panic("a visitor stays till they leave")
}

fn Stall.tell(edit self, name: Str, text: Str) {
  claim @visitors.size == old @visitors.size and every at, was in old @visitors {
    if was.name == name { is_told(was, @visitors[at], text) } else { @visitors[at] == was }
  }

  @visitor(name).outbox.add(text)
}

fn Stall.announce(edit self, text: Str) {
  claim @visitors.size == old @visitors.size
    and every at, was in old @visitors { is_told(was, @visitors[at], text) }

  for edit visitor in @visitors { visitor.outbox.add(text) }
}
