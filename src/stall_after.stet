// Each `after_` function gives the stall as a step would leave it. Only claims and proofs use them.
//
// A claim can't call a method that edits the stall, but it can call one of these, as in
// `a == after_admit(old a, name)`. That lets a proof of secrecy follow a long method a line at a
// time. It repeats the method's lines at two stalls, proves after each that the viewer has been
// told the same, and ends by proving that both stalls are just as the real method would leave them.
// So if you change one of these methods, change its copy too, or that last step fails.
part of stall

fn after_admit(take stall: Stall, name: Name) -> Stall {
  proved require stall.people_count() < max_people
  proved require every other in stall.visitors { other.name != name }

  stall.admit(name)
  stall
}

fn after_deal_in(take stall: Stall, round: Round) -> Stall {
  stall.deal_in(round)
  stall
}

// An empty list stands for one that was refused, which isn't reported.
fn after_report_list(take stall: Stall, name: Str, seat: Seat, overheard: [Overheard]) -> Stall {
  if not overheard.is_empty() { stall.report_list(name, seat, overheard) }
  stall
}

fn after_overhear_list(take stall: Stall, name: Str, seat: Seat, numbers: ThumpNumbers) -> Stall {
  overheard = stall.hear_or_refuse(name, seat, numbers)
  after_report_list(stall, name, seat, overheard)
}

// Returns an empty list after a refusal.
fn Stall.hear_or_refuse(
  edit self,
  name: Str,
  seat: Seat,
  numbers: ThumpNumbers,
) -> List<Overheard> {
  @current_round().overhear_list(seat, numbers) catch reason {
    @refuse(name, reason)
    []
  }
}
