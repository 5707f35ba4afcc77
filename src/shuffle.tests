// Hands out the digits of a number, so that counting from 0 goes through every list of draws.
shared type Odometer { left: Int }

Odometer is Random {
  fn below(edit self, n: Int) -> Int {
    digit = @left % n
    @left /= n
    digit
  }

  fn bytes(self, _n: Int) -> List<u8> { panic("a shuffle draws no bytes") }
}

test "the 720 ways to draw give the 720 orders of six items" {
  items = [0, 1, 2, 3, 4, 5]
  var orders = Set<List<Int>>()
  for way in 0..720 {
    with Random = Odometer { left: way } {
      order = shuffled(items)
      expect order.sorted() == items
      orders.add(order)
    }
  }

  expect orders.size == 720
}
