// Puts a round into words. A seat of none stands for somebody who's only watching.
import ./melons { letter }
import ./round { Hearing, Round, Seat }
import ./shopper { Shopper }

pub fn coins(count: Int) -> Text { count.with_noun("coin", "coins") }

pub fn wish(shopper: Shopper) -> Text {
  "You want rank {shopper.wants} (1 is the greenest, and 12 the most overripe)."
}

pub fn hearing(shopper: Shopper, heard: Hearing) -> Text {
  fact = "{letter(heard.comparison.riper)} sounds deeper than {letter(heard.comparison.greener)}"
  if heard.is_free {
    return "{fact}. That follows from what you've heard, so it's free."
  }

  "{fact}, so it's riper. You have {coins(shopper.coins)} left."
}

pub fn turn(round: Round, mover: Seat, viewer: Seat?) -> Text {
  if viewer == mover { return "Your turn: thump two melons, or buy one." }
  "It's {round.shoppers[mover].name}'s turn."
}

pub fn look(round: Round, viewer: Seat?) -> Text {
  var lines: List<Text> = ["On the stall: {round.unsold().map(letter).join(" ")}"]
  for shopper in round.shoppers { lines.push("  {shopper.name} {status(shopper)}") }
  if not round.thumps.is_empty() { lines.push("Thumps (A > B means that A is riper):") }
  for index in 0..round.thumps.size { lines.push(thump_line(round, index, viewer)) }
  if viewer is some(seat) { lines.push(wish(round.shoppers[seat])) }
  if round.turn is some(mover) { lines.push(turn(round, mover, viewer)) }
  lines.join("\n")
}

fn status(shopper: Shopper) -> Text {
  match shopper.status {
    :shopping => "has {coins(shopper.coins)}"
    :bought(purchase) => "bought {letter(purchase.melon)}"
    :went_home => "went home with nothing"
  }
}

fn thump_line(round: Round, index: Int, viewer: Seat?) -> Text {
  thump = round.thumps[index]
  known = if viewer is some(seat) {
    round.shoppers[seat].deduce(thump.first, thump.second)
  } else {
    none
  }

  pair = if known is some(comparison) {
    "{letter(comparison.riper)} > {letter(comparison.greener)}"
  } else {
    "{letter(thump.first)} ? {letter(thump.second)}"
  }

  "{"#{index + 1}".pad_start(5)}  {pair}  {round.shoppers[thump.seat].name}"
}
