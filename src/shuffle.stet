// A fair shuffle. The odds are true chances only if every ranking is as likely as any other.
//
// `shuffled` draws a number below 1, one below 2, one below 3 and so on, so all lists of draws are
// equally likely. `each_order_is_drawn_one_way` shows that all orders are then equally likely too.

pub fn shuffled<T: Copy>(items: [T]) -> List<T> {
  claim Random.below.calls.size == items.size
  claim every at, call in Random.below.calls { call.args.n == at + 1 }
  claim result == arranged(items, drawn(Random.below.calls))
  claim is_permutation(result, items)

  var mixed = List<T>()
  for item in items { mixed.insert(Random.below(mixed.size + 1), item) }

  mixed
}

spec fn drawn(calls: [CallOf<Random.below>]) -> [Int] { calls.map(call => call.result else 0) }

// The order that some draws give. Each says where an item goes among the items before it.
spec fn arranged<T: Exact>(items: [T], draws: [Int]) -> [T] {
  claim result.size == items.size

  last = items.last() else return []
  draw = draws.last() else return items
  others = arranged(items[..items.size - 1], draws[..draws.size - 1])
  at = min(max(draw, 0), others.size)
  others[..at] + [last] + others[at..]
}

spec fn could_be_drawn(draws: [Int], size: Int) -> Bool {
  draws.size == size and every at, draw in draws { 0 <= draw <= at }
}

spec fn draws_for<T: Exact>(items: [T], order: [T]) -> [Int] {
  last = items.last() else return []
  at = order.find(last) else return []
  draws_for(items[..items.size - 1], order.without(at)) + [at]
}

// However some different items are ordered, exactly one list of draws puts them in that order.
pub proof fn each_order_is_drawn_one_way(items: [Int], order: [Int], draws: [Int]) {
  require order.size == items.size, every item in items { order.has(item) }
  require every j in 0..items.size {
    every i in 0..j { items[i] != items[j] }
  }

  claim (could_be_drawn(draws, items.size) and arranged(items, draws) == order)
    == (draws == draws_for(items, order))

  draws_give_order(items, order)
  if could_be_drawn(draws, items.size) { order_gives_draws(items, draws) }
}

proof fn draws_give_order(items: [Int], order: [Int]) {
  require order.size == items.size, every item in items { order.has(item) }
  require every j in 0..items.size {
    every i in 0..j { items[i] != items[j] }
  }

  claim could_be_drawn(draws_for(items, order), items.size)
  claim arranged(items, draws_for(items, order)) == order

  if items.last() is some(last) and order.find(last) is some(at) {
    draws_give_order(items[..items.size - 1], order.without(at))
  }
}

proof fn order_gives_draws(items: [Int], draws: [Int]) {
  require could_be_drawn(draws, items.size)
  require every j in 0..items.size {
    every i in 0..j { items[i] != items[j] }
  }

  claim draws_for(items, arranged(items, draws)) == draws
  claim every item in arranged(items, draws) { items.has(item) }

  if items.last() is some(last) and draws.last() is some(at) {
    (earlier, earlier_draws) = (items[..items.size - 1], draws[..draws.size - 1])
    order_gives_draws(earlier, earlier_draws)
  }
}
