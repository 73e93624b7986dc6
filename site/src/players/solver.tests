import ../rules/helpers { parade_of, stay }

// The same question, asked of the Parade's own rules with no short cuts.
fn plainly_forces(parade: Parade, target: Int, left: Int) -> Bool {
  if parade.patterns_used() >= target { return true }
  if left == 0 { return false }
  for enters in 0..room {
    for leaves in enters + 1..=room {
      var sent = copy parade
      if not sent.send(stay(enters, leaves)) { continue }
      is_cornered = Pattern.all.all(pattern => {
        var painted = copy sent
        not painted.paint(pattern) or plainly_forces(painted, target, left - 1)
      })

      if is_cornered { return true }
    }
  }

  false
}

// The ring is full after these first minutes, so that the plain search ends soon.
const room = 5

type Early = Int where 0 <= it < room
type Few = List<(Early, Early, Early)> where it.size <= 6

test "the solver agrees with a plain search" (horses: Few) {
  set_time_limit(2m)
  var parade = parade_of([(room, 36, :dapple), (room, 36, :leopard), (room, 36, :stars)])
  for (a, b, coat) in horses {
    if parade.send(stay(min(a, b), max(a, b) + 1)) {
      expect parade.paint(Pattern.all[coat]) or Pattern.all.any(pattern => parade.paint(pattern))
    }
  }

  position = Position(parade, parade.horses.size)
  for target in 4..=7 {
    for left in 0..=2 {
      expect position.can_force(target, left) == plainly_forces(parade, target, left)
    }
  }
}

test "a fourth pattern can take three horses, where one pattern is walled off by a full ring" {
  position = Position(parade_of([(2, 8, :dapple), (5, 11, :leopard), (7, 16, :stars)]), 3)
  expect position.can_force(4, 3) and not position.can_force(4, 2)
  expect position.is_forcing(stay(14, 20), 4, 2) and not position.is_forcing(stay(20, 24), 4, 2)
}
