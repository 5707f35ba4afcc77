import ./melons { Comparison, all_melons }

fn buying(melon: Melon) -> Purchase { Purchase { melon, choices: all_melons } }

// Melon n is known to have rank n + 1, except that melons 5 and 6 could be either way around.
fn toss_up() -> Odds {
  links = [
    (1, 0),
    (2, 1),
    (3, 2),
    (4, 3),
    (5, 4),
    (6, 4),
    (7, 5),
    (7, 6),
    (8, 7),
    (9, 8),
    (10, 9),
    (11, 10),
  ]
  odds.count(links.map(((riper, greener)) => Comparison { riper, greener }))
}

expect [4, 5, 6, 7, 8].map(rank => prize(6, rank)) == [0, 30, 100, 30, 0]

test "a blind purchase is never wise" {
  blind = odds.count([])
  expect judge(blind, 6, buying(3)) == :long_shot
  expect verdict(blind, 6, buying(3), each(5, 6, 7)) == :lucky
  expect verdict(blind, 6, buying(3), 12) == :rash
}

test "either side of a toss-up is wise, however it falls" {
  melon = each(5, 6)
  expect total_prize(toss_up(), 6, melon) == 130
  expect verdict(toss_up(), 6, buying(melon), 6) == :wise
  expect verdict(toss_up(), 6, buying(melon), 7) == :unlucky
}

test "a sure near miss is wise only if the right melon had been sold" {
  expect judge(toss_up(), 4, buying(2)) == :passed_over(3)
  expect verdict(toss_up(), 4, buying(2), 3) == :rash

  too_late = Purchase { melon: 2, choices: all_melons.filter(melon => melon != 3) }
  expect verdict(toss_up(), 4, too_late, 3) == :wise
}

test "a melon that's nearly as good as the best is wise too" {
  // Melons 0 and 1 have the same three below and two above, and 1 has a third above it.
  links = [(0, 2), (0, 3), (0, 4), (5, 0), (6, 0), (1, 2), (1, 3), (1, 4), (5, 1), (6, 1), (7, 1)]
  close_call = odds.count(links.map(((riper, greener)) => Comparison { riper, greener }))
  expect total_prize(close_call, 7, 0) < total_prize(close_call, 7, 1)
  expect judge(close_call, 7, buying(each(0, 1))) == :sound  // They are worth 35.6 and 37.1.
  expect judge(close_call, 6, buying(0)) == :passed_over(1)  // Here, 33.6 and 39.0.
}
