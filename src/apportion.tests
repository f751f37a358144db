fn places_of(shares: [Share], size: Places) -> List<Int> {
  order = place_order(shares, size)
  List.filled_by(shares.size, group => order.count(it => it == group))
}

test places_of {
  [50, 30, 20], 100       => [50, 30, 20]
  [1, 1, 1], 4            => [2, 1, 1]
  [7], 3                  => [3]
  [1, 2], 0               => [0, 0]
  [1, 1_000_000], 100_000 => [0, 100_000]
}

// Largest remainders give these groups [4, 4, 2] of 10 places, but [5, 5, 1] of 11.
test "one more place takes none away" {
  expect places_of([6, 6, 2], 10) == [5, 4, 1]
  expect places_of([6, 6, 2], 11) == [5, 5, 1]
}

// Webster's method would give the large group all 50.
test "a large group among many small ones gets just its share" {
  shares: List<Share> = [100] + List.filled<Share>(100, 1)
  expect places_of(shares, 50)[0] == 25
}

type FewShares = List<Share> where 1 <= it.size <= 8

test "a smaller order is the start of a larger one" (shares: FewShares, size: u8, more: u8) {
  expect place_order(shares, Int(size) + more).starts_with(place_order(shares, size))
}
