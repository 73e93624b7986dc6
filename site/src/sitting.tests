import ./rules/helpers { stay }

test "a new game can be started only when the last is over or has been left" {
  var sitting = Sitting()
  sitting.start(Cast {})
  expect sitting.send(stay(0, 3)) and sitting.paint(:moons)
  sitting.start(Cast { painter: :character(:hasty) })
  expect sitting.round == 1 and sitting.game.parade.painting() == [:moons]

  if each(true, false) { sitting.close() } else { sitting.leave() }
  sitting.start(Cast { painter: :character(:hasty) })
  expect sitting.round == 2
    and sitting.is_open
    and sitting.game == Game(Cast { painter: :character(:hasty) })
}
