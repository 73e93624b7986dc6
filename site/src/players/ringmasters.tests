import ./painters { Painter }

fn duel(ringmaster: Ringmaster, painter: Painter, horses: Int, seed: Int) -> Parade {
  var rng = random.new(seed), parade = Parade()
  while parade.horses.size < horses and parade.patterns_used() < 7 {
    stay = ringmaster.choose(parade, edit rng) else break
    expect parade.send(stay)
    expect parade.paint(painter.choose(parade, edit rng) else panic("the painter had no move"))
  }

  parade
}

test "a ringmaster sends only horses that there's room for" (
  ringmaster: Ringmaster,
  painter: Painter,
  seed: u16,
) {
  parade = duel(ringmaster, painter, 12, seed)
  expect parade.horses.size == 12
}

test "the carefree and the sly go on until the ring is full" {
  ringmaster = each(Ringmaster.carefree, Ringmaster.sly)
  parade = duel(ringmaster, :hasty, 200, 1)
  expect parade.horses.sum(horse => horse.stay.minutes()) == 3 * 36
}

test "the sly ringmaster forces more patterns than the carefree one" {
  seeds = [1, 2, 3, 4, 5, 6, 7, 8]
  expect seeds.all(seed => duel(:sly, :careful, 15, seed).patterns_used() >= 4)
  expect seeds.any(seed => duel(:carefree, :careful, 12, seed).patterns_used() == 3)
}

test "a steady painter makes the grand ringmaster send all 36 horses" {
  parade = duel(:grand, :hasty, 40, 1)
  expect (parade.horses.size, parade.patterns_used()) == (36, 7)
}
