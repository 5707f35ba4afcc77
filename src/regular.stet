// How a regular, which is a shopper whom the server plays, chooses its moves.
//
// It asks about the pair of melons that seems nearest to its rank, until no affordable question
// bears on a melon that it could want. It only counts rankings to buy, since doing so for each move
// would take the server some ten times as long over a round.
import ./command { Move }
import ./melons { Comparison, Melon, Rank, all_melons, melon_count }
import ./odds
import ./round { Round, Seat, Thump, is_news }
import ./shopper { Shopper, overhearing_price, thump_price }
import ./verdict

// Guesses are in hundredths of a rank.
const one_rank = 100

// Overhearing is cheaper, so a thump has to be this much nearer the mark.
const thump_handicap = 150

pub fn next_move(round: Round, seat: Seat) -> Move uses nothing {
  claim is_worthwhile(result, round.shoppers[seat], round.thumps, round.unsold())

  choose(round.shoppers[seat], round.thumps, round.unsold())
}

// The move buys the best melon that's left, or pays for news that the shopper can afford.
pub spec fn is_worthwhile(move: Move, own: Shopper, thumps: [Thump], unsold: [Melon]) -> Bool {
  match move {
    :buy(melon) => is_best(melon, own, unsold)
    :thump(a, b) =>
      own.coins >= thump_price and unsold.has(a) and unsold.has(b) and is_news(own, a, b)
    :overhear(number) => own.coins >= overhearing_price
      and 1 <= number <= thumps.size
      and is_news(own, thumps[number - 1].first, thumps[number - 1].second)
    :odds | :overhear_list(_) => false
  }
}

spec fn is_best(melon: Melon, own: Shopper, unsold: [Melon]) -> Bool {
  counts = odds.count(own.heard)
  unsold.has(melon) and every other in unsold {
    verdict.total_prize(counts, own.wants, other) <= verdict.total_prize(counts, own.wants, melon)
  }
}

// This is only given what the regular may know.
fn choose(own: Shopper, thumps: [Thump], unsold: [Melon]) -> Move {
  claim is_worthwhile(result, own, thumps, unsold)

  known = odds.all_that_follows(own.heard)
  guesses = all_melons.map(melon => guess(known, melon))
  hopefuls = unsold.filter(melon => guesses[melon].allows(own.wants))
  useful = affordable_questions(own.coins, thumps, unsold).filter(question => {
    is_open(known, question.first, question.second)
      and (hopefuls.has(question.first) or hopefuls.has(question.second))
  })

  nearest = useful.min_by(question => distance(question, guesses, own.wants))
    else return :buy(best_buy(own, unsold))
  nearest.move
}

// A move that would compare two melons.
data Question { move: Move, first: Melon, second: Melon }

fn affordable_questions(coins: Int, thumps: [Thump], unsold: [Melon]) -> List<Question> {
  claim every question in result { can_ask(question, coins, thumps, unsold) }

  var questions = List<Question>()
  if coins >= overhearing_price {
    for index, thump in thumps {
      Thump { first, second, .. } = thump
      questions.push(Question { move: :overhear(index + 1), first, second })
    }
  }

  if coins >= thump_price {
    for at, first in unsold {
      for second in unsold[at + 1..] {
        questions.push(Question { move: :thump(first, second), first, second })
      }
    }
  }

  questions
}

spec fn can_ask(question: Question, coins: Int, thumps: [Thump], unsold: [Melon]) -> Bool {
  match question.move {
    :thump(a, b) => coins >= thump_price
      and unsold.has(a)
      and unsold.has(b)
      and question.first == a
      and question.second == b
    :overhear(number) => coins >= overhearing_price
      and 1 <= number <= thumps.size
      and question.first == thumps[number - 1].first
      and question.second == thumps[number - 1].second
    :buy(_) | :odds | :overhear_list(_) => false
  }
}

fn is_open(known: odds.Deductions, first: Melon, second: Melon) -> Bool {
  not known[first][second] and not known[second][first]
}

// The ranks that a melon could have.
data Guess { lowest: Int, highest: Int }

fn guess(known: odds.Deductions, melon: Melon) -> Guess {
  Guess {
    lowest: all_melons.count(other => known[other][melon]),
    highest: melon_count + 1 - all_melons.count(other => known[melon][other]),
  }
}

fn Guess.allows(self, rank: Rank) -> Bool { @lowest <= rank <= @highest }

// A melon that's riper than most of those it was compared with is probably riper than most others.
fn Guess.likely_rank(self) -> Int {
  one_rank * (melon_count + 1) * @lowest / (@lowest + melon_count + 1 - @highest)
}

// A question teaches most if its melons are near each other, and near the wanted rank.
fn distance(question: Question, guesses: [Guess], wants: Rank) -> Int {
  (a, b) = (guesses[question.first].likely_rank(), guesses[question.second].likely_rank())
  spread = max(max(a, b), one_rank * wants) - min(min(a, b), one_rank * wants)
  if question.move is :thump(_, _) { spread + thump_handicap } else { spread }
}

fn best_buy(own: Shopper, unsold: [Melon]) -> Melon {
  claim is_best(result, own, unsold)

  counts = odds.count(own.heard)
  unsold.max_by(melon => verdict.total_prize(counts, own.wants, melon))
    else panic("there are more melons than shoppers")
}
