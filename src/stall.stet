// One stall: who is there, the round that they play, and what each of them is told. This file has
// its state, takes each action and delivers the news. The parts below do the rest.
import ./command { Action, Move, Name, RegularCount, ThumpNumbers }
import ./melons { Melon, all_melons }
import ./outbox { Outbox, adds_line }
import ./refusal { Refusal }
import ./regular
import ./round {
  Overheard, Round, Seat, can_overhear, deal, deduces_truly, deductions_are_true, has_answered,
  has_passed_turn, max_shoppers, paid_numbers,
}
import ./shopper { Shopper, overhearing_price }
import ./view

part stall_clock, stall_people, stall_play, stall_regulars
part stall_after, stall_list_secrecy, stall_proof, stall_secrecy

// A person or a regular. One who came after the round began has no seat, and only watches.
type Visitor { name: Name, seat: Seat? = none, missed_turns: Int = 0, outbox: Outbox = Outbox {} }

// A new pub method that tells anybody anything needs a proof in stall_secrecy.stet.
pub type Stall {
  name: Name,
  visitors: List<Visitor> = [],  // The people and then the regulars, each in order of arrival.
  pub readonly regular_count: Size = 0,
  round: Round? = none,
  turn_deadline: MonotonicTime? = none,
}
  claim @regular_count <= @visitors.size

  // The next round has room for everyone, and a regular never takes a person's place.
  claim @round is not none or @visitors.size <= max_shoppers
  claim every pub method except [join, leave] { has_same_people(old self, self) }

  // A name picks out one visitor, and their seat is the one that was dealt to that name.
  claim every i, a in @visitors {
    every j, b in @visitors { i == j or a.name != b.name }
  }

  claim every visitor in @visitors {
    if visitor.seat is some(seat) {
      @round is some(round)
        and seat < round.shoppers.size
        and round.shoppers[seat].name == visitor.name
    }
  }

  // The helpers break this for a moment, so it's claimed between calls from outside.
  claim every pub method {
    if keeps_moving(old self) { keeps_moving(self) }
  }

pub fn Stall.new(name: Name) -> Stall {
  claim keeps_moving(result)

  Stall { name }
}

pub fn Stall.act(edit self, name: Str, action: Action) {
  // A move is made for the player who sent it, just as they sent it.
  spec own_seat = (old self).visitor(name).seat
  claim before Round.thump(_, seat, a, b) { own_seat == seat and action == :play(:thump(a, b)) }
  claim before Round.overhear(_, seat, n) { own_seat == seat and action == :play(:overhear(n)) }
  claim before Round.overhear_list(_, seat, numbers) {
    own_seat == seat and action is :play(:overhear_list(sent)) and sent == numbers
  }

  claim before Round.buy(_, seat, melon) { own_seat == seat and action == :play(:buy(melon)) }

  claim leaves_others_alone(old self, self, name)
  claim if action is :start and old @round is none { has_started_round(old self, self) }

  // A list buys no time. A refused one changes nothing, and nobody else is told of it.
  claim if action is :play(:overhear_list(numbers)) {
    @turn_deadline == old @turn_deadline
      and (accepts_list(old self, own_seat, numbers) or only_replies(old self, self, name))
  }

  // `look` and `odds` are answered from the asker's own seat.
  claim if action is :play(:odds) and own_seat is some(seat) and old @round is some(round) {
    is_told(
      (old self).visitor(name),
      @visitor(name),
      view.odds_table(round.shoppers[seat], round.unsold()),
    )
  }

  claim if action is :look {
    is_told((old self).visitor(name), @visitor(name), (old self).look(name))
  }

  match action {
    :start if @round is none => @start_round()
    :regulars(count) if @round is none => @set_regulars(name, count)
    :start | :regulars(_) => @refuse(name, :round_under_way)
    :look => @tell(name, @look(name))
    :play(_) if @round is none => @refuse(name, :no_round)
    :play(move) => @play(name, move) catch reason { @refuse(name, reason) }
  }
}

fn Stall.current_round(self) -> edit Round { @round else panic("seats end with their round") }

fn Stall.names(self) -> List<Text> { @visitors.map(visitor => "{visitor.name}") }

pub fn Stall.has_output(self, name: Str) -> Bool { @visitor(name).outbox.text != "" }

pub fn Stall.take_outbox(edit self, name: Str) -> Outbox {
  claim any visitor in old @visitors { visitor.name == name and visitor.outbox == result }
  claim every at, was in old @visitors { was.name == name or @visitors.get(at) == was }
  claim @round == old @round and @turn_deadline == old @turn_deadline

  replace(edit @visitor(name).outbox, Outbox {})
}

fn Stall.visitor(self, name: Str) -> edit Visitor {
  @visitors.first_where(visitor => visitor.name == name)
    else panic("a visitor stays till they leave")
}

fn Stall.tell(edit self, name: Str, text: Str) {
  claim @visitors.size == old @visitors.size and every at, was in old @visitors {
    if was.name == name { is_told(was, @visitors[at], text) } else { @visitors[at] == was }
  }

  @visitor(name).outbox.add(text)
}

fn Stall.refuse(edit self, name: Str, reason: Refusal) { @tell(name, view.refusal(reason)) }

fn Stall.announce(edit self, text: Str) {
  claim @visitors.size == old @visitors.size
    and every at, was in old @visitors { is_told(was, @visitors[at], text) }

  for edit visitor in @visitors { visitor.outbox.add(text) }
}
