import random
import ./helpers { parade_from, parade_of }
import ./stay { Stay }

expect hindsight_painting(Parade()) == []

test "a chain that cost the painter three patterns needs only two" {
  parade = parade_of([(0, 2, :dapple), (6, 9, :dapple), (1, 4, :leopard), (3, 7, :stars)])
  expect hindsight_painting(parade) == [:dapple, :leopard, :leopard, :dapple]
  expect fullest(parade.horses) == Fullest { minute: 1, crowd: 2 }
}

test "horses that only touch need one pattern, and three that enter together need three" {
  expect hindsight_painting(parade_of([(5, 36, :moons), (0, 5, :stars)])) == [:stars, :stars]
  together = parade_of([(35, 36, :moons), (35, 36, :hearts), (35, 36, :dapple)])
  expect hindsight_painting(together) == [:moons, :hearts, :dapple]
}

test "the first horses give up their coats if that lets more of the later ones keep theirs" {
  parade = parade_of([
    (0, 4, :moons), (3, 8, :daisies), (7, 12, :hearts), (11, 16, :moons), (15, 20, :hearts),
    (19, 24, :moons), (30, 36, :hearts),
  ])
  expect hindsight_painting(parade) == [:hearts, :moons, :hearts, :moons, :hearts, :moons, :hearts]
}

// The search alone would change the first two horses, and not the first and the fourth.
test "the painting that's made afresh wins a tie with the search's" {
  parade = parade_of([
    (6, 13, :daisies), (10, 22, :dapple), (34, 36, :leopard), (5, 10, :leopard), (24, 36, :dapple),
  ])
  expect hindsight_painting(parade) == [:leopard, :dapple, :leopard, :dapple, :dapple]
}

// Tries every way to finish a painting with this many patterns.
fn can_paint(stays: [Stay], patterns: Int, so_far: [Int]) -> Bool {
  next = stays.get(so_far.size) else return true
  for coat in 0..patterns {
    var is_free = true
    for i, other in so_far {
      if other == coat and max(stays[i].enters, next.enters) < min(stays[i].leaves, next.leaves) {
        is_free = false
      }
    }

    if is_free and can_paint(stays, patterns, so_far + [coat]) { return true }
  }

  false
}

test "a search of every painting finds none with fewer patterns" (sent: List<Stay>) {
  parade = parade_from(sent[..min(sent.size, 12)])
  stays = parade.horses.map(horse => horse.stay)
  needed = variety(hindsight_painting(parade))
  expect can_paint(stays, needed, [])
  expect needed == 0 or not can_paint(stays, needed - 1, [])
}

// The fewest coats that change in any way of finishing a painting with at most this many patterns.
fn fewest_changes(horses: [Horse], patterns: Int, so_far: [Pattern]) -> Int? {
  if Set.of(so_far).size > patterns { return none }
  next = horses.get(so_far.size) else return 0
  var totals = List<Int>()
  for coat in Pattern.all {
    var is_free = true
    for i, other in so_far {
      (a, b) = (horses[i].stay, next.stay)
      if other == coat and max(a.enters, b.enters) < min(a.leaves, b.leaves) { is_free = false }
    }

    if is_free and fewest_changes(horses, patterns, so_far + [coat]) is some(later) {
      totals.push(later + Int(coat != next.pattern))
    }
  }

  totals.min()
}

// A painter who picks any pattern that's allowed, and stays of up to `longest` minutes.
fn careless_parade(seed: u32, horses: Int, longest: Int) -> Parade {
  var rng = random.new(seed), parade = Parade()
  for _ in 0..20 * horses {
    enters = rng.below(36)
    stay = Stay { enters, leaves: min(enters + 1 + rng.below(longest), 36) }
    if parade.horses.size < horses and parade.send(stay) {
      // The seventh pattern would end the parade, so it's kept for the last horse.
      choices = Pattern.all.filter(pattern => not parade.clashes(stay, pattern))
      worn = choices.filter(pattern => parade.is_worn(pattern))
      is_early = parade.patterns_used() == 6 and parade.horses.size < horses - 1
      pots = if is_early and not worn.is_empty() { worn } else { choices }
      expect parade.paint(pots[rng.below(pots.size)])
    }
  }

  parade
}

test "a search of every painting in as few patterns finds none that changes fewer coats" (
  seed: u32,
) {
  set_time_limit(2m)
  parade = careless_parade(seed, 1 + seed % 8, 2 + seed % 19)
  painting = hindsight_painting(parade)
  var changed = 0
  for i, horse in parade.horses {
    if painting[i] != horse.pattern { changed += 1 }
  }

  expect variety(painting) == fullest(parade.horses).crowd
  expect fewest_changes(parade.horses, variety(painting), []) == changed
  expect changes(parade.horses, painting) == changed
}

test "a whole stable is repainted, and hindsight would leave its own painting alone" (seed: u32) {
  set_time_limit(2m)
  parade = careless_parade(seed, 40, 3)
  painting = hindsight_painting(parade)
  again = parade_of(List.filled_by(painting.size, i => {
    (parade.horses[i].stay.enters, parade.horses[i].stay.leaves, painting[i])
  }))

  expect variety(painting) == fullest(parade.horses).crowd and hindsight_painting(again) == painting
}
