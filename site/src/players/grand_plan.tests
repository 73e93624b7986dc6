// There are far too many whole games to play them all, so the first two tests try every answer to
// each half of the plan. grand_proof.stet covers the whole games.
import random
import ../rules/helpers { stay }
import ../rules/hindsight { fullest }
import ../rules/parade { Parade }
import ../rules/pattern { Pattern }

// Every parade that can come of sending this horse. Unopened patterns are all alike, so only the
// first of those is tried.
fn answers(parade: Parade, next: Stay) -> List<Parade> {
  var sent = copy parade
  expect sent.send(next)
  unopened = Pattern.all.first_where(pattern => not parade.is_worn(pattern))
  Pattern.all.filter_map(pattern => {
    var painted = copy sent
    is_worth_trying = parade.is_worn(pattern) or unopened == pattern
    if is_worth_trying and painted.paint(pattern) { some(painted) } else { none }
  })
}

fn try_every_act(parade: Parade) {
  if parade.patterns_used() == 7 { return }
  var replay = Replay { horses: parade.horses }
  span = replay.stage_act(2, 0) catch cue {
    for next in answers(parade, cue.stay) { try_every_act(next) }

    return
  }

  expect parade.patterns_used() >= 4 and fullest(parade.horses).crowd <= 2
  expect parade.horses.size <= 8 and span.minutes() <= 7
  expect parade.horses.all(horse => horse.stay.leaves <= span.leaves)
}

test "an act always forces four patterns, with eight horses in seven minutes, two at a time" {
  try_every_act(Parade())
}

// Every choice of at least four of the first six patterns. With the seventh, the game is over.
fn wardrobes() -> List<List<Pattern>> {
  choices = List.filled_by(64, bits => Pattern.all.filter(p => (bits >> Int(p)) & 1 == 1))
  choices.filter(choice => choice.size >= 4)
}

// Adds a stand-in for an act, which has two horses in the ring throughout its three minutes.
fn with_act(parade: Parade, start: Minute, wardrobe: [Pattern]) -> Parade {
  var next = copy parade
  for i in 0..6 {
    expect next.send(stay(start + i / 2, start + i / 2 + 1))
    expect next.paint(wardrobe[i % wardrobe.size])
  }

  next
}

fn try_every_layer(parade: Parade, acts: [Stay]) {
  expect acts.size <= 4 and parade.horses.size <= 6 * acts.size + 4
  if parade.patterns_used() == 7 { return }
  var replay = Replay { horses: parade.horses, sent: 6 * acts.size }
  is_over = replay.add_layer(acts, 7) catch cue {
    for next in answers(parade, cue.stay) { try_every_layer(next, acts) }

    return
  }

  expect not is_over
  start = 4 * acts.size
  for wardrobe in wardrobes() {
    try_every_layer(with_act(parade, start, wardrobe), acts + [stay(start, start + 3)])
  }
}

// The names of the patterns don't matter, so the first act may as well wear the first few.
test "whatever four acts wear, four more horses force the seventh pattern" {
  try_every_layer(with_act(Parade(), 0, Pattern.all[..each(4..=6)]), [stay(0, 3)])
}

test "whole games end with seven patterns, in at most 36 horses" (seed: u32, is_thrifty: Bool) {
  var rng = random.new(seed), parade = Parade()
  while parade.patterns_used() < 7 {
    options = answers(parade, next_stay(parade.horses) else panic("the plan ended early"))
    fewest = options.map(option => option.patterns_used()).min()
    liked = options.filter(option => not is_thrifty or option.patterns_used() == fewest)
    parade = rng.choice(liked) else panic("the painter had no move")
  }

  expect parade.horses.size <= 36
}
