// Puts all that players are told into words, apart from the verdicts' names in verdict.stet. This
// file has the words for a round. A seat of none stands for somebody who's only watching.
import ./command { Name, max_list_size, max_name_size, max_regulars }
import ./melons { Comparison, Melon, Rank, Ranking, all_melons, letter }
import ./odds { Odds }
import ./refusal { Refusal }
import ./round { Hearing, Overheard, Round, Seat, Thump, max_shoppers }
import ./shopper { Purchase, Shopper, Standing, overhearing_price, thump_price }
import ./verdict { exact_prize, near_prize }

part view_market, view_refusals

pub const watching = "You're watching this round, and can play in the next."
pub const still_your_turn = "It's still your turn."
pub const another_round = "Type `start` for another round."

fn coins(count: Int) -> Text { count.with_noun("coin", "coins") }

fn wish(shopper: Shopper) -> Text {
  "You want rank {shopper.wants} (1 is the greenest, and 12 the most overripe)."
}

pub fn opening(order: [Text]) -> Text {
  "A dozen fresh melons, A to L, are laid out. Order of play: {order.join(", ")}."
}

pub fn briefing(shopper: Shopper) -> Text {
  "{wish(shopper)}\nYou have {coins(shopper.coins)}. Try `thump A B`, or `help`."
}

pub fn thumping(name: Str, number: Int, first: Melon, second: Melon) -> Text {
  "#{number}: {name} thumps {letter(first)} and {letter(second)}."
}

fn sound(comparison: Comparison) -> Text {
  "{letter(comparison.riper)} sounds deeper than {letter(comparison.greener)}"
}

pub fn hearing(shopper: Shopper, heard: Hearing) -> Text {
  fact = sound(heard.comparison)
  if heard.is_free {
    return "{fact}. That follows from what you've heard, so it's free."
  }

  "{fact}, so it's riper. You have {coins(shopper.coins)} left."
}

// Everyone sees this, so it's only given the thumps' numbers.
pub fn overhearing(name: Str, numbers: [Int]) -> Text {
  require not numbers.is_empty()

  labels = numbers.map(number => "#{number}")
  last = labels.size - 1
  if last == 0 { return "{name} overhears {labels[last]}." }
  "{name} overhears {labels[..last].join(", ")} and {labels[last]}."
}

pub fn answers(overheard: [Overheard]) -> Text {
  overheard.map(each => "#{each.number}: {sound(each.hearing.comparison)}.").join("\n")
}

pub fn bill(cost: Int, left: Int) -> Text {
  "That cost {coins(cost)}. You have {coins(left)} left."
}

pub fn buying(name: Str, melon: Melon) -> Text { "{name} buys {letter(melon)}." }

pub fn turn(mover_name: Str, is_own: Bool) -> Text {
  if is_own { "Your turn: thump two melons, or buy one." } else { "It's {mover_name}'s turn." }
}

pub fn time_limit(seconds: Int) -> Text { "A turn may take {seconds} seconds." }

pub fn missed_turn(name: Str) -> Text { "{name} takes too long, and misses a turn." }

pub fn put_out(name: Str, misses: Int) -> Text {
  "{name} has missed {misses} turns, and is out of this round."
}

pub fn look(round: Round, viewer: Seat?) -> Text {
  claim before Shopper.deduce(shopper, _, _) {
    viewer is some(seat) and round.shoppers.get(seat) == shopper
  }

  own = if viewer is some(seat) { round.shoppers[seat] } else { none }
  standings = round.shoppers.map(shopper => shopper.standing())
  scene = overview(round.unsold(), standings, round.thumps, own)
  mover = round.turn else return scene
  "{scene}\n{turn(standings[mover].name, viewer == mover)}"
}

// This is only given what the viewer may know.
fn overview(unsold: [Melon], standings: [Standing], thumps: [Thump], own: Shopper?) -> Text {
  var lines: List<Text> = ["On the stall: {unsold.map(letter).join(" ")}"]
  for standing in standings { lines.push("  {standing.name} {status(standing)}") }
  if not thumps.is_empty() { lines.push("Thumps (A > B means that A is riper):") }
  for index, thump in thumps {
    lines.push("{"#{index + 1}".pad_start(5)}  {pair(thump, own)}  {standings[thump.seat].name}")
  }

  if own is some(shopper) { lines.push(wish(shopper)) }
  lines.join("\n")
}

fn status(standing: Standing) -> Text {
  match standing.status {
    :shopping => "has {coins(standing.coins)}"
    :bought(purchase) => "bought {letter(purchase.melon)}"
    :went_home => "went home with nothing"
  }
}

fn pair(thump: Thump, own: Shopper?) -> Text {
  if own is some(shopper) and shopper.deduce(thump.first, thump.second) is some(known) {
    return "{letter(known.riper)} > {letter(known.greener)}"
  }

  "{letter(thump.first)} ? {letter(thump.second)}"
}

// Lists the melons that are still on the stall first, and the best of them at the top.
pub fn odds_table(shopper: Shopper, unsold: [Melon]) -> Text {
  claim before odds_heading(counts, wants) {
    counts == odds.count(shopper.heard) and wants == shopper.wants
  }

  claim before melon_odds(counts, wants, _) {
    counts == odds.count(shopper.heard) and wants == shopper.wants
  }

  counts = odds.count(shopper.heard)
  wants = shopper.wants
  var lines: List<Text> = [odds_heading(counts, wants)]
  for melon in all_melons.sorted_by(
    each => (not unsold.has(each), -verdict.total_prize(counts, wants, each))
  ) {
    row = melon_odds(counts, wants, melon)
    lines.push(if unsold.has(melon) { row } else { "{row}  sold" })
  }

  lines.join("\n")
}

fn odds_heading(counts: Odds, wants: Rank) -> Text {
  columns = odds_row("melon", "has rank {wants} in", "chance", "worth")
  "Rankings that fit what you've heard: {counts.total.with_commas()}\n{columns}"
}

fn melon_odds(counts: Odds, wants: Rank, melon: Melon) -> Text {
  hits = counts.with_rank(melon, wants)
  chance = percent(hits, counts.total)
  odds_row(letter(melon), hits.with_commas(), chance, worth(counts, wants, melon))
}

fn odds_row(melon: Str, hits: Str, chance: Str, average: Str) -> Text {
  "{melon.pad_start(5)}{hits.pad_start(15)}{chance.pad_start(8)}{average.pad_start(7)}"
}

// These round down, so that 100% means certain, and a worth that looks high enough to be wise is.
fn one_decimal(numerator: Int, denominator: Int) -> Text {
  tenths = numerator * 10 / denominator
  "{tenths / 10}.{tenths % 10}"
}

fn percent(hits: Int, total: Int) -> Text {
  if 0 < hits * 1000 < total { "<0.1%" } else { "{one_decimal(hits * 100, total)}%" }
}

fn worth(counts: Odds, wants: Rank, melon: Melon) -> Text {
  one_decimal(verdict.total_prize(counts, wants, melon), counts.total)
}

pub fn results(ranking: Ranking, shoppers: [Shopper]) -> Text {
  // This gives every secret away.
  proved require every shopper in shoppers { not shopper.is_shopping() }
  claim before review(real, shopper, purchase) {
    real == ranking and shoppers.has(shopper) and shopper.status == :bought(purchase)
  }

  var lines: List<Text> = [
    "The melons are cut open!",
    "   rank {all_melons.map(index => "{index + 1}".pad_start(3)).join("")}",
    "  green {ranking.map(melon => letter(melon).pad_start(3)).join("")}  overripe",
  ]
  for shopper in shoppers.sorted_by(each => -verdict.score(ranking, each)) {
    lines.push(
      if shopper.status is :bought(purchase) {
        review(ranking, shopper, purchase)
      } else {
        "{shopper.name} wanted rank {shopper.wants}, and went home with nothing."
      }
    )
  }

  if shoppers.size > 1 { lines.push(outcome(verdict.winners(ranking, shoppers))) }
  lines.join("\n")
}

fn outcome(winners: [Text]) -> Text {
  match winners {
    [] => "Nobody wins."
    [winner] => "{winner} wins!"
    tied => "It's a tie: {tied.join(", ")}."
  }
}

fn review(ranking: Ranking, shopper: Shopper, purchase: Purchase) -> Text {
  spec real_rank = melons.rank_of(ranking, purchase.melon)
  claim result.starts_with(
    "{shopper.name} wanted rank {shopper.wants}, and bought {letter(purchase.melon)}, which is rank {real_rank}: {verdict.verdict(odds.count(shopper.heard), shopper.wants, purchase, real_rank).words}\n"
  )

  // A buyer hears no more, so these are the odds that they had as they bought.
  counts = odds.count(shopper.heard)
  (wants, melon) = (shopper.wants, purchase.melon)
  rank = melons.rank_of(ranking, melon)
  hits = counts.with_rank(melon, wants)
  words = verdict.verdict(counts, wants, purchase, rank).words
  share = "{hits.with_commas()} of {counts.total.with_commas()} ({percent(hits, counts.total)})"
  reason = match verdict.judge(counts, wants, purchase) {
    :sound => "a good buy"
    :long_shot => "a long shot"
    :passed_over(better) => "but {letter(better)} was worth {worth(counts, wants, better)}"
  }

  score = verdict.score(ranking, shopper)
  """
    {shopper.name} wanted rank {wants}, and bought {letter(melon)}, which is rank {rank}: {words}
      Rankings that fit and made it right: {share}
      It was worth {worth(counts, wants, melon)}, {reason}.
      Score: {verdict.prize(wants, rank)} + {coins(shopper.coins)} = {score}
    """
}

expect [0, 1, 5000, 9999, 10_000].map(hits => percent(hits, 10_000))
  == ["0.0%", "<0.1%", "50.0%", "99.9%", "100.0%"]
