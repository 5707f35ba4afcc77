// The case of stall_secrecy.stet in which somebody overhears a list. Nothing calls this code.
//
// It has a file of its own because it differs from the other cases in two ways. Its claim has an
// exception, since everyone is told which of a list's thumps were paid for, and the coins only show
// how many. And a list sends up to three messages, so the proof goes through it in stages: first
// the whole action, then the hearing, and then the report.
part of stall

fn overhear_list_at_both(
  edit a: Stall,
  edit b: Stall,
  viewer: Str,
  name: Str,
  numbers: ThumpNumbers,
) {
  proved require know_alike(a, b, viewer) and told_alike(a, b, viewer)
  claim has_kept_secrets(old a, a, b, viewer)
    or would_pay_for(old a, name, numbers) != would_pay_for(old b, name, numbers)

  proof same_place(a, b, viewer, name)
  var one = copy a, other = copy b
  a.act(name, :play(:overhear_list(numbers)))
  b.act(name, :play(:overhear_list(numbers)))
  if one.round is not none and one.visitor(name).seat is some(seat) {
    prove a == after_overhear_list(one, name, seat, numbers)
        and b == after_overhear_list(other, name, seat, numbers) by {
      unfold Stall.act
      unfold Stall.play
    }

    hear_list_at_both(edit one, edit other, viewer, name, seat, numbers)
  } else {
    prove told_alike(a, b, viewer) by {
      unfold Stall.act
      unfold Stall.play
    }
  }
}

// This repeats the list's case of `play` a line at a time, as stall_after.stet explains.
fn hear_list_at_both(
  edit a: Stall,
  edit b: Stall,
  viewer: Str,
  name: Str,
  seat: Seat,
  numbers: ThumpNumbers,
) {
  proved require know_alike(a, b, viewer) and told_alike(a, b, viewer)
  proved require a.round is not none and a.visitor(name).seat == seat
  claim has_kept_secrets(old a, a, b, viewer)
    or would_pay_for(old a, name, numbers) != would_pay_for(old b, name, numbers)
  claim a == after_overhear_list(old a, name, seat, numbers)
    and b == after_overhear_list(old b, name, seat, numbers)

  proof same_place(a, b, viewer, name)
  whole = (after_overhear_list(a, name, seat, numbers), after_overhear_list(b, name, seat, numbers))
  paid = (would_pay_for(a, name, numbers), would_pay_for(b, name, numbers))
  here = a.hear_or_refuse(name, seat, numbers)
  there = b.hear_or_refuse(name, seat, numbers)
  prove told_alike(a, b, viewer)
  spec are_alike = know_alike(a, b, viewer) and paid.0 == paid.1
  proof if are_alike and name == viewer and a.round is some(one) and b.round is some(other) {
    if here.size > 0 { same_answers(one, other, seat, numbers, here, there) }
  }

  report_list_at_both(edit a, edit b, viewer, name, seat, here, there)

  // These are the steps that the move takes.
  prove a == whole.0 and b == whole.1
}

// This does the same for `report_list`.
fn report_list_at_both(
  edit a: Stall,
  edit b: Stall,
  viewer: Str,
  name: Str,
  seat: Seat,
  here: [Overheard],
  there: [Overheard],
) {
  proved require told_alike(a, b, viewer)
  claim a == after_report_list(old a, name, seat, here)
    and b == after_report_list(old b, name, seat, there)
  claim know_alike(a, b, viewer) == know_alike(old a, old b, viewer)
  spec are_alike = know_alike(old a, old b, viewer)
    and paid_numbers(here) == paid_numbers(there)
    and (name != viewer or (here.size == there.size and view.answers(here) == view.answers(there)))
  claim if are_alike { told_alike(a, b, viewer) }

  whole = (after_report_list(a, name, seat, here), after_report_list(b, name, seat, there))
  paid = (paid_numbers(here), paid_numbers(there))
  if not paid.0.is_empty() { a.announce(view.overhearing(name, paid.0)) }
  if not paid.1.is_empty() { b.announce(view.overhearing(name, paid.1)) }
  prove if are_alike { told_alike(a, b, viewer) }
  if not here.is_empty() { a.tell(name, view.answers(here)) }
  if not there.is_empty() { b.tell(name, view.answers(there)) }
  prove if are_alike { told_alike(a, b, viewer) }
  if not here.is_empty() {
    a.tell(name, view.bill(overhearing_price * paid.0.size, a.current_round().shoppers[seat].coins))
  }

  if not there.is_empty() {
    b.tell(name, view.bill(overhearing_price * paid.1.size, b.current_round().shoppers[seat].coins))
  }

  prove if are_alike { told_alike(a, b, viewer) }

  // These are the steps that `report_list` takes.
  prove a == whole.0 and b == whole.1
}

// The numbers in a list that the player would pay for.
fn would_pay_for(take stall: Stall, name: Str, numbers: ThumpNumbers) -> List<Int> {
  seat = stall.visitor(name).seat else return []
  paid_numbers(stall.hear_or_refuse(name, seat, numbers))
}

// A shopper who knows the same after a list at both stalls was given the same answers at both.
proof fn same_answers(
  a: Round,
  b: Round,
  seat: Seat,
  numbers: [Int],
  here: [Overheard],
  there: [Overheard],
) {
  require look_alike(a, b), seat < a.shoppers.size, a.shoppers[seat] == b.shoppers[seat]
  require here.size == there.size
  require has_answered(a, seat, numbers, here), has_answered(b, seat, numbers, there)
  claim view.answers(here) == view.answers(there)

  deductions_are_true(b, seat)
}
