import ./rules/helpers { stay }

fn play(edit game: Game, next: Stay, pattern: Pattern) {
  expect game.send(next) and game.turn() == :painter and game.paint(pattern)
}

test "a person can't move for the page, nor the page for a person" {
  var rng = random.new(1)
  var game = Game(Cast { painter: :hasty })
  game.play_page(edit rng)
  expect game.send(stay(0, 3)) and not game.paint(:moons)
  game.play_page(edit rng)
  expect game.parade.painting() == [:dapple]

  game = Game(Cast { ringmaster: :carefree })
  expect not game.send(stay(0, 3))
  game.play_page(edit rng)
  game.play_page(edit rng)
  expect game.paint(:moons) and not game.may_close()
}

test "the seventh pattern ends the game" {
  var game = Game(Cast {})
  for pattern in Pattern.all {
    play(edit game, stay(Int(pattern), Int(pattern) + 1), pattern)
  }

  expect game.turn() == :over(:all_patterns)
}

test "the game ends when the ring is full in every minute, and not before" {
  var game = Game(Cast {})
  play(edit game, stay(0, 36), :dapple)
  play(edit game, stay(0, 36), :stars)
  play(edit game, stay(0, 35), :moons)
  play(edit game, stay(35, 36), :moons)
  expect game.turn() == :over(:ring_full)
}

test "the game ends with the fortieth horse" {
  var game = Game(Cast {})
  for i in 0..40 { play(edit game, stay(i / 2, i / 2 + 1), Pattern.all[i % 2]) }

  expect game.turn() == :over(:stable_empty) and not game.send(stay(30, 31))
}

test "the ringmaster can close the parade, but not while it's empty or a horse is waiting" {
  var game = Game(Cast {})
  game.close()
  expect game.send(stay(0, 3))
  game.close()
  expect game.paint(:stars) and game.turn() == :ringmaster
  game.close()
  expect game.turn() == :over(:closed) and not game.send(stay(5, 6))
}

test "the page can play any two of its players against each other to the end" {
  var rng = random.new(7)
  var game = Game(Cast { ringmaster: Ringmaster.all[each(0..3)], painter: Painter.all[each(0..3)] })
  while game.page_may_move() { game.play_page(edit rng) }

  expect game.turn() is :over(:stable_empty) | :over(:all_patterns)
}
