fn blame_of(seconds: [Int]) -> Blame {
  var blame = Blame.new()
  for id, each in seconds { blame.add(Share { source: :incident(id), seconds: each }) }
  blame
}

fn scale(seconds: List<Int>, total: Int) -> List<Int> {
  blame_of(seconds).scaled(total).shares.map(share => share.seconds)
}

test scale {
  [60, 30], 30                                  => [20, 10]
  [1, 1, 1], 100                                => [33, 33, 34]
  [1, 100], 5                                   => [5]
  [7], 0                                        => []
  [4_000_000_000, 4_000_000_000], 8_000_000_000 => [4_000_000_000, 4_000_000_000]
}

test "a source that comes by two routes has one share, with the larger one's link" {
  var blame = Blame.new()
  expect blame.add(Share { source: :incident(0), seconds: 10, link: 1 })
  expect not blame.add(Share { source: :incident(0), seconds: 10, link: 2 })
  expect blame.add(Share { source: :incident(0), seconds: 21, link: 3 })
  expect blame.shares == [Share { source: :incident(0), seconds: 41, link: 3 }]
}
