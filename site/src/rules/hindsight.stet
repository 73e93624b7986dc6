// Works out the painting of a finished parade that has the fewest patterns possible, and changes as
// few coats as it can.
//
// The painter has to take horses in the order in which they're sent. Hindsight takes them in the
// order in which they enter, and then a horse needs a new pattern only if all the earlier patterns
// are in the ring with it. So it needs no more patterns than the ring's largest crowd, and plainly
// no painting can do with fewer. Then it tries every palette of that size, for a painting that's
// closer to the painter's.
import ./closest { changes, closest_painting, is_painted_from }
import ./parade { Horse, Parade }
import ./pattern { Pattern, a_palette_limits_variety, palettes, variety }
import ./stay { show_minutes }

// Whether a painting gives every horse a pattern that none of the horses it meets has.
pub spec fn is_proper(horses: [Horse], painting: [Pattern]) -> Bool {
  painting.size == horses.size and every a in 0..horses.size {
    every b in 0..horses.size {
      a == b or not horses[a].stay.meets(horses[b].stay) or painting[a] != painting[b]
    }
  }
}

fn crowd(horses: [Horse], minute: Int) -> Int { horses.count(horse => horse.stay.includes(minute)) }

pub data Fullest { minute: Int, crowd: Int }

// The first minute at which the ring is at its fullest.
pub fn fullest(horses: [Horse]) -> Fullest {
  claim 0 <= result.minute < show_minutes and result.crowd == crowd(horses, result.minute)
  claim every minute in 0..show_minutes { crowd(horses, minute) <= result.crowd }

  var busiest = 0
  for minute in 0..show_minutes {
    if crowd(horses, minute) > crowd(horses, busiest) { busiest = minute }
  }

  Fullest { minute: busiest, crowd: crowd(horses, busiest) }
}

// Returns a pattern for each of the parade's horses. Of paintings that change as few coats, it
// takes the one that it comes to first.
pub fn hindsight_painting(parade: Parade) -> List<Pattern> {
  claim is_proper(parade.horses, result)
  claim variety(result) <= fullest(parade.horses).crowd
  claim every rival: List<Pattern> {
    if is_proper(parade.horses, rival) and variety(rival) == fullest(parade.horses).crowd {
      changes(parade.horses, result) <= changes(parade.horses, rival)
    }
  }

  claim never panics

  horses = parade.horses
  choices = palettes(fullest(horses).crowd)

  // The search would find as good a painting by itself, but this one has two jobs. It wins any tie,
  // so without it some parades would get other coats. And it shows the proof that so few patterns
  // are enough, whereas the search only promises the closest painting if there is one.
  var best = paint_afresh(parade)
  prove variety(best) <= fullest(horses).crowd
  for at, palette in choices {
    invariant is_proper(horses, best) and variety(best) <= fullest(horses).crowd
    invariant every tried in choices[..at] {
      every rival: List<Pattern> {
        if is_painted_from(horses, tried, rival) { changes(horses, best) <= changes(horses, rival) }
      }
    }

    painting = closest_painting(horses, palette) else continue
    proof a_palette_limits_variety(palette, painting)
    if changes(horses, painting) < changes(horses, best) { best = painting }
  }

  best
}

// A painting in the fewest patterns, which pays no heed to the painter's coats.
fn paint_afresh(parade: Parade) -> List<Pattern> {
  claim is_proper(parade.horses, result)
  claim every pattern in result { Int(pattern) < fullest(parade.horses).crowd }
  claim never panics

  horses = parade.horses
  var coats: List<Pattern?> = List.filled(horses.size, none)
  for minute in 0..show_minutes {
    invariant is_going_well(horses, coats)
    invariant every i in 0..horses.size { (coats[i] is none) == (horses[i].stay.enters >= minute) }

    paint_entrants(horses, edit coats, minute)
  }

  coats.map(coat => coat else panic("every horse enters during the show"))
}

// The coats that have been given so far don't clash, and come from as few patterns as the ring
// has horses at its fullest.
spec fn is_going_well(horses: [Horse], coats: [Pattern?]) -> Bool {
  coats.size == horses.size and every a in 0..horses.size {
    if coats[a] is some(pattern) {
      Int(pattern) < fullest(horses).crowd and every b in 0..horses.size {
        a == b or not horses[a].stay.meets(horses[b].stay) or coats[b] != some(pattern)
      }
    }
  }
}

// Gives each horse that enters at this minute the first pattern that isn't in the ring.
fn paint_entrants(horses: [Horse], edit coats: List<Pattern?>, minute: Int) {
  proved require 0 <= minute < show_minutes and crowd(horses, minute) <= 3
  proved require is_going_well(horses, coats)
  proved require every i in 0..horses.size {
    (coats[i] is none) == (horses[i].stay.enters >= minute)
  }

  claim is_going_well(horses, coats)
  claim every i in 0..horses.size { (coats[i] is none) == (horses[i].stay.enters > minute) }

  for at, horse in horses {
    invariant every i in 0..horses.size {
      (coats[i] is none)
        == (horses[i].stay.enters > minute or (horses[i].stay.enters == minute and i >= at))
    }

    if horse.stay.enters == minute {
      coats[at] = first_pattern_besides(coats_in_ring(horses, coats, minute))
    }
  }
}

fn coats_in_ring(horses: [Horse], coats: [Pattern?], minute: Int) -> List<Pattern> {
  proved require coats.size == horses.size
  claim every i in 0..horses.size {
    if horses[i].stay.includes(minute) {
      if coats[i] is some(pattern) {
        result.has(pattern)
      } else {
        result.size < crowd(horses, minute)
      }
    }
  }

  var found = List<Pattern>()
  for at, horse in horses {
    invariant found.size <= crowd(horses[..at], minute)

    if horse.stay.includes(minute) and coats[at] is some(pattern) { found.push(pattern) }
  }

  found
}

// A horse that enters finds at most two others, so one of the first three patterns is free.
fn first_pattern_besides(taken: [Pattern]) -> Pattern {
  proved require taken.size < 3
  claim not taken.has(result) and Int(result) <= taken.size

  if not taken.has(:dapple) { :dapple } else if not taken.has(:leopard) { :leopard } else { :stars }
}

// No proper painting of the parade has fewer patterns than hindsight's, which has exactly as many
// as the largest crowd.
pub proof fn hindsight_uses_the_fewest(parade: Parade, rival: [Pattern]) {
  require is_proper(parade.horses, rival)
  claim variety(hindsight_painting(parade)) <= variety(rival)
  claim variety(hindsight_painting(parade)) == fullest(parade.horses).crowd

  a_crowd_needs_as_many_patterns(parade.horses, rival, fullest(parade.horses).minute)
  a_crowd_needs_as_many_patterns(
    parade.horses,
    hindsight_painting(parade),
    fullest(parade.horses).minute,
  )
}

// No proper painting in as few patterns as hindsight's changes fewer of the painter's coats.
pub proof fn hindsight_changes_the_fewest(parade: Parade, rival: [Pattern]) {
  require is_proper(parade.horses, rival), variety(rival) <= variety(hindsight_painting(parade))
  claim changes(parade.horses, hindsight_painting(parade)) <= changes(parade.horses, rival)

  hindsight_uses_the_fewest(parade, rival)
}

// A painter who opened no more patterns than were needed isn't corrected at all.
pub proof fn good_coats_are_left_alone(parade: Parade) {
  require parade.patterns_used() <= variety(hindsight_painting(parade))
  claim every i, horse in parade.horses { hindsight_painting(parade)[i] == horse.pattern }

  hindsight_changes_the_fewest(parade, parade.painting())
  prove changes(parade.horses, parade.painting()) == 0
}

proof fn a_crowd_needs_as_many_patterns(horses: [Horse], painting: [Pattern], minute: Int) {
  require is_proper(horses, painting)
  claim crowd(horses, minute) <= variety(painting)

  spec worn = worn_at(horses, painting, minute, horses.size)
  pigeonhole(worn, pattern => pattern, Pattern.all.filter(pattern => painting.has(pattern)))
}

// The patterns that are in the ring at this minute, on the first `count` horses.
spec fn worn_at(horses: [Horse], painting: [Pattern], minute: Int, count: Int) -> [Pattern] {
  require is_proper(horses, painting), 0 <= count <= horses.size
  claim result.size == crowd(horses[..count], minute) and result.all_distinct(pattern => pattern)
  claim every pattern in result {
    any i in 0..count { horses[i].stay.includes(minute) and painting[i] == pattern }
  }

  if count == 0 { return [] }
  earlier = worn_at(horses, painting, minute, count - 1)
  if horses[count - 1].stay.includes(minute) { earlier + [painting[count - 1]] } else { earlier }
}
