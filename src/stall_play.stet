// A round at a stall, from the deal through each move to the results. round.stet has its rules.
part of stall

fn Stall.start_round(edit self) {
  claim keeps_moving(self) and has_started_round(old self, self)

  // Everyone is dealt in, whether a person or a regular.
  claim @visitors.size == old @visitors.size and @regular_count == old @regular_count
  claim every at, was in old @visitors {
    @visitors[at].name == was.name and @visitors[at].seat is not none
  }

  round = deal(@names())
  proof each_is_dealt_in_once(self, round.shoppers)
  @deal_in(round)
  prove @round is some(dealt) and is_attended(dealt, @visitors)
  @begin_turn()
}

// The proof of secrecy repeats these lines, in `deal_in_at_both`.
fn Stall.deal_in(edit self, take round: Round) {
  claim @round == old round and @visitors.size == old @visitors.size
  claim every at, was in old @visitors {
    @visitors[at].name == was.name
      and @visitors[at].missed_turns == 0
      and @visitors[at].seat is not none
      and @visitors[at].seat == (old round).shoppers.find_where(shopper => shopper.name == was.name)
  }

  @announce(view.opening(order_of_play(round)))
  seat_everyone(edit @visitors, round.shoppers)
  @round = round
  if @has_company() { @announce_time_limit() }
}

fn order_of_play(round: Round) -> List<Text> { round.shoppers.map(shopper => shopper.name) }

fn seat_everyone(edit visitors: [Visitor], shoppers: [Shopper]) {
  claim every at, was in old visitors { is_seated(was, visitors[at], shoppers) }

  for edit visitor in visitors {
    seat = shoppers.find_where(shopper => shopper.name == visitor.name)
      else panic("everyone is dealt in")
    visitor.seat = seat
    visitor.missed_turns = 0
    visitor.outbox.add(view.briefing(shoppers[seat]))
  }
}

fn Stall.play(edit self, name: Str, move: Move) fails Refusal {
  claim leaves_others_alone(old self, self, name)
  claim has_same_people(old self, self)
  claim if keeps_moving(old self) { keeps_moving(self) }

  seat = @visitor(name).seat else fail Refusal.not_shopping
  match move {
    :odds =>
      @tell(name, view.odds_table(@current_round().shoppers[seat], @current_round().unsold()))
    :thump(first, second) => {
      hearing = @current_round().thump(seat, first, second)
      if not hearing.is_free {
        @announce(view.thumping(name, @current_round().thumps.size, first, second))
      }

      @tell(name, view.hearing(@current_round().shoppers[seat], hearing))
      if hearing.is_free { @tell(name, view.still_your_turn) } else { @begin_turn() }
    }
    :overhear(number) => {
      hearing = @current_round().overhear(seat, number)
      if not hearing.is_free { @announce(view.overhearing(name, [number])) }
      @tell(name, view.hearing(@current_round().shoppers[seat], hearing))
    }
    :overhear_list(numbers) => {
      overheard = @current_round().overhear_list(seat, numbers)
      @report_list(name, seat, overheard)
    }
    :buy(melon) => {
      @current_round().buy(seat, melon)
      @announce(view.buying(name, melon))
      @begin_turn()
    }
  }
}

// The proof of secrecy repeats these lines, in `report_list_at_both`.
fn Stall.report_list(edit self, name: Str, seat: Seat, overheard: [Overheard]) {
  paid = paid_numbers(overheard)
  if not paid.is_empty() { @announce(view.overhearing(name, paid)) }
  @tell(name, view.answers(overheard))
  @tell(name, view.bill(overhearing_price * paid.size, @current_round().shoppers[seat].coins))
}

fn Stall.send_home(edit self, seat: Seat) {
  claim has_same_people(old self, self)
  claim old @round is some(was)
    and if was.turn != seat {
      @visitors == old @visitors and @turn_deadline == old @turn_deadline
    } else {
      has_begun_turn(old self, self)
    }

  had_turn = @current_round().turn == seat
  @current_round().send_home(seat)
  if had_turn { @begin_turn() }
}

// Ends the round instead, if nobody is left to take a turn.
fn Stall.begin_turn(edit self) {
  claim if (old self).current_round().turn is none { @round is none } else { @round == old @round }
  claim has_begun_turn(old self, self) and has_same_people(old self, self)

  round = @current_round()
  mover = round.turn else return @end_round()
  @restart_clock()
  name = round.shoppers[mover].name
  for edit visitor in @visitors { visitor.outbox.add(view.turn(name, visitor.seat == mover)) }
}

fn Stall.end_round(edit self) {
  claim @round is none and @turn_deadline is none and has_same_people(old self, self)
  claim before view.results(ranking, shoppers) {
    old @round is some(round) and shoppers == round.shoppers and round.revealed_ranking() == ranking
  }

  ranking = @current_round().revealed_ranking() else panic("somebody is still shopping")
  @announce(view.results(ranking, @current_round().shoppers))
  @announce(view.another_round)
  @make_room(@people_count())
  @round = none
  @turn_deadline = none
  for edit visitor in @visitors { visitor.seat = none }
}
