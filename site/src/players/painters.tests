import ../rules/helpers { parade_of, stay }

fn choices_by(painter: Painter, parade: Parade) -> List<Pattern> {
  var rng = random.new(1)
  chosen = List.filled_by(30, _ => painter.choose(parade, edit rng))
  Pattern.all.filter(pattern => chosen.has(some(pattern)))
}

test "each painter has a way of choosing among the patterns that are already open" {
  // Past the full minute there's only Stars, so more Stars gives the ringmaster nothing new to
  // meet.
  var parade = parade_of([(0, 4, :dapple), (3, 4, :leopard), (3, 8, :stars)])
  expect parade.send(stay(20, 22))
  expect choices_by(:hasty, parade) == [:dapple]
  expect choices_by(:whimsical, parade) == [:dapple, :leopard, :stars]
  expect choices_by(:careful, parade) == [:stars]
}

test "a painter opens the next pattern when the horse meets all the others" (painter: Painter) {
  var parade = parade_of([(0, 4, :dapple), (6, 8, :leopard)])
  expect parade.send(stay(3, 7))
  expect choices_by(painter, parade) == [:stars]
}
