// What a melon wins, and whether buying it was wise or lucky.
import ./melons { Melon, Rank, Ranking, melon_count }
import ./odds { Odds }
import ./shopper { Purchase, Shopper }

pub const exact_prize = 100
pub const near_prize = 30

// A wise purchase is worth at least a sure near miss. A blind one is worth about 13.
pub const least_wise_worth = near_prize

// It's also worth this much of the best melon on the stall, so that a close call isn't a blunder.
const least_wise_percent = 90

pub fn prize(wants: Rank, rank: Rank) -> Int {
  claim result
    == exact_prize * Int(rank == wants) + near_prize * Int(rank == wants - 1 or rank == wants + 1)

  match (rank - wants).abs() {
    0 => exact_prize
    1 => near_prize
    else => 0
  }
}

pub fn score(ranking: Ranking, shopper: Shopper) -> Int {
  claim if shopper.status is :bought(purchase) {
    every rank in 1..=melon_count {
      if ranking[rank - 1] == purchase.melon {
        result == prize(shopper.wants, rank) + shopper.coins
      }
    }
  } else {
    result == 0
  }

  :bought(purchase) = shopper.status else return 0
  prize(shopper.wants, melons.rank_of(ranking, purchase.melon)) + shopper.coins
}

// It takes a melon to win.
pub fn winners(ranking: Ranking, shoppers: [Shopper]) -> List<Text> {
  buyers = shoppers.filter(shopper => shopper.status is :bought(_))
  best = buyers.map(buyer => score(ranking, buyer)).max()
  buyers.filter(buyer => score(ranking, buyer) == best).map(buyer => buyer.name)
}

// A melon's prizes, added up over the rankings that fit. Its worth is this divided by `odds.total`.
pub fn total_prize(odds: Odds, wants: Rank, melon: Melon) -> Int {
  spec exact = exact_prize * odds.with_rank(melon, wants)
  spec one_under = if wants > 1 { near_prize * odds.with_rank(melon, wants - 1) } else { 0 }
  spec one_over = if wants < melon_count {
    near_prize * odds.with_rank(melon, wants + 1)
  } else {
    0
  }

  claim result == one_under + exact + one_over

  var total = 0
  for rank in 1..=melon_count {
    invariant total
      == (if rank >= wants { one_under } else { 0 })
        + (if rank > wants { exact } else { 0 })
        + (if rank > wants + 1 { one_over } else { 0 })

    total += odds.with_rank(melon, rank) * prize(wants, rank)
  }

  total
}

pub type Judgment = sound | long_shot | passed_over(better: Melon)

// This isn't given the ranking, so hindsight can't sway it.
pub fn judge(odds: Odds, wants: Rank, purchase: Purchase) -> Judgment {
  spec bought = total_prize(odds, wants, purchase.melon)
  claim (result is :sound)
    == (bought >= least_wise_worth * odds.total and every melon in purchase.choices {
      100 * bought >= least_wise_percent * total_prize(odds, wants, melon)
    })

  // Nobody is blamed for passing over a melon that was already sold, or was no better.
  claim if result is :passed_over(better) {
    purchase.choices.has(better) and total_prize(odds, wants, better) > bought
  }

  chosen = total_prize(odds, wants, purchase.melon)
  best = purchase.choices.max_by(melon => total_prize(odds, wants, melon))
  if best is some(better) and 100 * chosen < least_wise_percent * total_prize(odds, wants, better) {
    return :passed_over(better)
  }

  if chosen >= least_wise_worth * odds.total { :sound } else { :long_shot }
}

pub table Verdict | words: Str {
  wise            | "WISE"
  unlucky         | "WISE, BUT UNLUCKY"
  lucky           | "LUCKY"
  rash            | "NEITHER WISE NOR LUCKY"
}

// Luck is winning more or less than the melon was worth. `rank` is the one that it really had.
pub fn verdict(odds: Odds, wants: Rank, purchase: Purchase, rank: Rank) -> Verdict {
  claim (result is :wise | :unlucky) == (judge(odds, wants, purchase) is :sound)

  spec won = prize(wants, rank) * odds.total
  spec expected = total_prize(odds, wants, purchase.melon)
  claim match result {
    :wise => won >= expected
    :unlucky => won < expected
    :lucky => won > expected
    :rash => won <= expected
  }

  luck = prize(wants, rank) * odds.total - total_prize(odds, wants, purchase.melon)
  if judge(odds, wants, purchase) is :sound {
    if luck < 0 { :unlucky } else { :wise }
  } else {
    if luck > 0 { :lucky } else { :rash }
  }
}
