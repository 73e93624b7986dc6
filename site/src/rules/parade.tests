import ./helpers { parade_of, stay }

test "a horse can't wear the pattern of one that it meets" {
  var parade = parade_of([(0, 5, :dapple), (9, 12, :stars)])
  expect parade.send(stay(4, 9))
  expect not parade.paint(:dapple)
  expect parade.paint(:stars)
  expect parade.painting() == [:dapple, :stars, :stars]
  expect parade.patterns_used() == 2
}

test "a fourth horse is turned away, but may enter as another leaves" {
  var parade = parade_of([(0, 6, :dapple), (2, 9, :leopard), (5, 12, :stars)])
  expect [4, 5, 6].map(minute => parade.crowd(minute)) == [2, 3, 2]
  expect not parade.send(stay(3, 8))
  expect parade.send(stay(6, 8))
  expect parade.crowd(6) == 3
}

test "sending and painting take turns" {
  var parade = Parade()
  expect not parade.paint(:dapple)
  expect parade.send(stay(0, 1))
  expect not parade.send(stay(5, 6))
  expect parade.paint(:dapple)
  expect not parade.paint(:stars)
}

test "no horse is sent once all seven patterns are worn" {
  var parade = Parade()
  for minute, pattern in Pattern.all {
    expect parade.send(stay(minute, minute + 1)) and parade.paint(pattern)
  }

  expect not parade.send(stay(20, 21))
}
