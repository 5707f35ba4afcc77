import ./melons { all_melons }

const ranking_count = 479_001_600

fn heard_that(pairs: [(Melon, Melon)]) -> List<Comparison> {
  pairs.map(((riper, greener)) => Comparison { riper, greener })
}

expect count([]).total == ranking_count
expect count([]).with_rank(each(0, 11), each(1, 6, 12)) == ranking_count / 12
expect count(heard_that([(0, 1), (0, 1)])).total == ranking_count / 2
expect count(heard_that([(0, 1), (1, 11)])).total == ranking_count / 6
expect count(heard_that([(0, 1), (1, 2), (2, 0)])).total == 0

test "the riper of a pair can't be the greenest" {
  odds = count(heard_that([(11, 4)]))
  expect odds.with_rank(11, 1) == 0
  expect odds.with_rank(4, 1) == ranking_count / 12
}

test "a chain of thumps settles its ends, but a fork doesn't" {
  expect follows(heard_that([(0, 1), (2, 3), (1, 2)]), Comparison { riper: 0, greener: 3 })
  expect not follows(heard_that([(0, 1), (1, 2)]), Comparison { riper: 2, greener: 0 })
  expect not follows(heard_that([(0, 1), (2, 1)]), Comparison { riper: 0, greener: 2 })
}

test "a chain can run through every melon, in whatever order its links were heard" {
  links = heard_that(List.filled_by(11, at => (all_melons[at + 1], all_melons[at])))
  heard = each(links, links.reversed())
  expect follows(heard, Comparison { riper: 11, greener: 0 })
  expect not follows(heard, Comparison { riper: 0, greener: 11 })
}

test "a comparison follows exactly when no ranking is counted for its opposite" (
  pairs: [(Melon, Melon); 20],
  asked: Comparison,
) {
  heard = pairs.filter(pair => pair.0 != pair.1).map(((a, b)) => melons.compare(all_melons, a, b))
  opposite = Comparison { riper: asked.greener, greener: asked.riper }
  if asked != opposite {
    expect follows(heard, asked) == (count(heard + [opposite]).total == 0)
  }
}

test "the table of all that follows agrees with asking of each pair" (pairs: [(Melon, Melon); 20]) {
  heard = pairs.filter(pair => pair.0 != pair.1).map(((a, b)) => melons.compare(all_melons, a, b))
  known = all_that_follows(heard)
  for greener in all_melons {
    for riper in all_melons {
      expect known[greener][riper] == follows(heard, Comparison { riper, greener })
    }
  }
}

const loose_count = 6

type LooseMelon = Int where 0 <= it < loose_count

fn permutations(size: Int) -> List<List<Int>> {
  if size == 0 { return [[]] }
  permutations(size - 1)
    .flat_map(shorter => List.filled_by(size, at => shorter[..at] + [size - 1] + shorter[at..]))
}

// The six ripest melons are pinned down, which leaves few enough rankings to try one by one.
test "the counts match trying every ranking" (drawn: [(LooseMelon, LooseMelon); 6], kept: u8) {
  pairs = drawn[..kept % 7].filter(pair => pair.0 != pair.1)
  var heard = pairs.map(((riper, greener)) => Comparison { riper, greener })
  for greener in 0..melon_count - 1 {
    heard.push(Comparison { riper: max(greener + 1, loose_count), greener })
  }

  matches = permutations(loose_count).filter(
    order => pairs.all(
      ((riper, greener)) => order[..order.find(riper) else panic("lost")].has(greener)
    )
  )
  odds = count(heard)
  expect odds.total == matches.size
  for melon in 0..loose_count {
    for at in 0..loose_count {
      expect odds.with_rank(melon, at + 1) == matches.count(order => order[at] == melon)
    }
  }
}
