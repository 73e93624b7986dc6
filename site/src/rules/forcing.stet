// What it means for a ringmaster to be able to force a number of patterns. Nothing here is ever
// run. It's the plain definition that the solver is proved to agree with.
import ./parade { Horse, ring_capacity }
import ./pattern { Pattern }
import ./stay { Stay }

pub spec fn wears(horses: [Horse], pattern: Pattern) -> Bool {
  any horse in horses { horse.pattern == pattern }
}

pub spec fn patterns_among(horses: [Horse]) -> Int {
  Pattern.all.count(pattern => wears(horses, pattern))
}

pub spec fn crowd_among(horses: [Horse], minute: Int) -> Int {
  horses.count(horse => horse.stay.includes(minute))
}

pub spec fn may_send(horses: [Horse], stay: Stay) -> Bool {
  every minute in stay.enters..stay.leaves { crowd_among(horses, minute) < ring_capacity }
}

pub spec fn may_paint(horses: [Horse], stay: Stay, pattern: Pattern) -> Bool {
  every horse in horses { horse.pattern != pattern or not horse.stay.meets(stay) }
}

// Whether the ringmaster can bring the parade to `target` patterns with `left` more horses,
// whatever the painter does.
pub spec fn can_force(horses: [Horse], target: Int, left: Int) -> Bool {
  decreases (max(left, 0), 0)

  patterns_among(horses) >= target
    or (left > 0 and any stay: Stay {
      may_send(horses, stay) and is_forcing(horses, stay, target, left - 1)
    })
}

// Whether that can be done however this stay is painted, with `left` more horses after it.
pub spec fn is_forcing(horses: [Horse], stay: Stay, target: Int, left: Int) -> Bool {
  decreases (max(left, 0), 1)

  every pattern: Pattern {
    not may_paint(horses, stay, pattern)
      or can_force(horses + [Horse { stay, pattern }], target, left)
  }
}

proof fn a_horse_adds_its_pattern(horses: [Horse], horse: Horse) {
  claim every pattern: Pattern {
    wears(horses + [horse], pattern) == (wears(horses, pattern) or pattern == horse.pattern)
  }

  claim patterns_among(horses + [horse])
    == patterns_among(horses) + Int(not wears(horses, horse.pattern))
}

// A painter who opens a pot for every horse still opens only one for each.
pub proof fn too_few_horses(horses: [Horse], target: Int, left: Int) {
  require left >= 0, patterns_among(horses) + left < target <= 7
  claim not can_force(horses, target, left)
  decreases left

  if left == 0 { return }
  spec pattern = Pattern.all.first_where(unopened => not wears(horses, unopened)) else :dapple
  prove every stay: Stay { not is_forcing(horses, stay, target, left - 1) } by {
    too_few_horses(horses + [Horse { stay, pattern }], target, left - 1)
  }
}

// With no horse to spare, a stay has to meet every pattern that's worn.
pub proof fn no_horse_to_spare(horses: [Horse], stay: Stay, target: Int, left: Int) {
  require left >= 0, patterns_among(horses) + left < target <= 7
  claim every pattern: Pattern {
    if wears(horses, pattern) and may_paint(horses, stay, pattern) {
      not can_force(horses + [Horse { stay, pattern }], target, left)
    }
  } by {
    if wears(horses, pattern) {
      too_few_horses(horses + [Horse { stay, pattern }], target, left)
    }
  }
}

// When one more pattern is all that's needed, a last horse gets it just by meeting all the others.
pub proof fn the_last_horse(horses: [Horse], stay: Stay, target: Int) {
  require patterns_among(horses) + 1 == target <= 7
  claim is_forcing(horses, stay, target, 0) == every pattern: Pattern {
    not (wears(horses, pattern) and may_paint(horses, stay, pattern))
  }

  prove every pattern: Pattern {
    can_force(horses + [Horse { stay, pattern }], target, 0) == not wears(horses, pattern)
  } by {
    a_horse_adds_its_pattern(horses, Horse { stay, pattern })
  }
}

pub proof fn fewer_horses_never_help(horses: [Horse], target: Int, fewer: Int, more: Int) {
  require 0 <= fewer <= more
  claim can_force(horses, target, more) or not can_force(horses, target, fewer)
  decreases (fewer, 0)

  if fewer == 0 { return }
  prove every stay: Stay {
    is_forcing(horses, stay, target, more - 1) or not is_forcing(horses, stay, target, fewer - 1)
  } by {
    more_horses_never_hurt(horses, stay, target, fewer - 1, more - 1)
  }
}

pub proof fn more_horses_never_hurt(
  horses: [Horse],
  stay: Stay,
  target: Int,
  fewer: Int,
  more: Int,
) {
  require 0 <= fewer <= more
  claim is_forcing(horses, stay, target, more) or not is_forcing(horses, stay, target, fewer)
  decreases (fewer, 1)

  prove every pattern: Pattern {
    can_force(horses + [Horse { stay, pattern }], target, more)
      or not can_force(horses + [Horse { stay, pattern }], target, fewer)
  } by {
    fewer_horses_never_help(horses + [Horse { stay, pattern }], target, fewer, more)
  }
}
