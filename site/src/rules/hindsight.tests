import ./helpers { parade_from, parade_of }
import ./stay { Stay }

expect repaint(Parade()) == []

test "a chain that cost the painter three patterns needs only two" {
  parade = parade_of([(0, 2, :dapple), (6, 9, :dapple), (1, 4, :leopard), (3, 7, :stars)])
  expect repaint(parade) == [:dapple, :leopard, :leopard, :dapple]
  expect peak(parade.horses) == Peak { minute: 1, crowd: 2 }
}

test "horses that only touch need one pattern, and three that enter together need three" {
  expect repaint(parade_of([(5, 36, :moons), (0, 5, :stars)])) == [:dapple, :dapple]
  together = parade_of([(35, 36, :moons), (35, 36, :hearts), (35, 36, :dapple)])
  expect repaint(together) == [:dapple, :leopard, :stars]
}

// Tries every way to finish a painting with this many patterns.
fn can_paint(stays: [Stay], patterns: Int, so_far: [Int]) -> Bool {
  next = stays.get(so_far.size) else return true
  for coat in 0..patterns {
    var is_free = true
    for i, other in so_far {
      if other == coat and max(stays[i].enters, next.enters) < min(stays[i].leaves, next.leaves) {
        is_free = false
      }
    }

    if is_free and can_paint(stays, patterns, so_far + [coat]) { return true }
  }

  false
}

test "a search of every painting finds none with fewer patterns" (sent: List<Stay>) {
  parade = parade_from(sent[..min(sent.size, 12)])
  stays = parade.horses.map(horse => horse.stay)
  needed = variety(repaint(parade))
  expect can_paint(stays, needed, [])
  expect needed == 0 or not can_paint(stays, needed - 1, [])
}
