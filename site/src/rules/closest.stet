// Finds the painting that changes the fewest of the painter's coats, given the patterns to use.
//
// It paints the horses in the order in which they enter, and tries every pattern on each. A horse
// that has left can't clash with any that's still to come. So of the drafts that dress the ring
// alike it keeps just the best, and with three patterns there are never more than six.
import ./hindsight { is_proper }
import ./parade { Horse }
import ./pattern { Pattern }

part closest_proof

// How many horses a painting gives another coat than the painter did.
pub fn changes(horses: [Horse], painting: [Pattern]) -> Int {
  require painting.size == horses.size
  claim result == changes_among(horses, painting, range_list(0, horses.size))
  claim never panics

  var count = 0
  for number, horse in horses {
    if painting[number] != horse.pattern { count += 1 }
  }

  count
}

// The same count, among the horses with these numbers.
pub spec fn changes_among(horses: [Horse], painting: [Pattern], numbers: [Int]) -> Int {
  numbers.count(number => painting.get(number) != horses.get(number)?.pattern)
}

// Whether a painting is proper, and takes all its patterns from this palette.
pub spec fn is_painted_from(horses: [Horse], palette: [Pattern], painting: [Pattern]) -> Bool {
  is_proper(horses, painting) and every pattern in painting { palette.has(pattern) }
}

// A painting that's under way. The horses that it hasn't reached still have the painter's coats.
data Draft { coats: List<Pattern>, changes: Int }

// Returns none if the horses can't be painted from this palette.
pub fn closest_painting(horses: [Horse], palette: [Pattern]) -> List<Pattern>? {
  claim if result is some(painting) { is_painted_from(horses, palette, painting) }
  claim every rival: List<Pattern> {
    if is_painted_from(horses, palette, rival) {
      result is some(painting) and changes(horses, painting) <= changes(horses, rival)
    }
  }

  claim never panics

  order = in_order_of_entry(horses)
  var drafts: List<Draft> = [Draft { coats: horses.map(horse => horse.pattern), changes: 0 }]
  for at in 0..order.size {
    invariant every draft in drafts { is_sound(horses, palette, order, at, draft) }
    invariant every rival: List<Pattern> {
      if is_painted_from(horses, palette, rival) {
        any draft in drafts { can_match(horses, order, at, draft, rival) }
      }
    }

    drafts = advance(horses, palette, order, at, drafts)
  }

  drafts.min_by(draft => draft.changes)?.coats
}

fn in_order_of_entry(horses: [Horse]) -> List<Int> {
  claim is_entry_order(horses, result) and is_permutation(result, range_list(0, horses.size))
  claim every number in 0..horses.size { result.has(number) }

  List.filled_by(horses.size, number => number).sorted_by(number => horses[number].stay.enters)
}

// Paints the next horse to enter, in each draft that's worth keeping. Its company are those that it
// finds in the ring.
fn advance(
  horses: [Horse],
  palette: [Pattern],
  order: [Int],
  at: Int,
  drafts: [Draft],
) -> List<Draft> {
  proved require is_entry_order(horses, order) and 0 <= at < order.size
  proved require every draft in drafts { is_sound(horses, palette, order, at, draft) }
  claim every draft in result { is_sound(horses, palette, order, at + 1, draft) }
  claim every rival: List<Pattern> {
    if is_painted_from(horses, palette, rival)
        and any draft in drafts { can_match(horses, order, at, draft, rival) } {
      any draft in result { can_match(horses, order, at + 1, draft, rival) }
    }
  }

  claim never panics

  number = order[at]
  company = order[..at].filter(other => horses[other].stay.leaves > horses[number].stay.enters)
  kept = best_of(drafts, company)
  longer = paint_next(horses, kept, company, number, palette)

  // A draft that can match a rival goes on doing so, by giving this horse the rival's coat.
  prove every rival: List<Pattern> {
    every draft in kept {
      if is_painted_from(horses, palette, rival) and can_match(horses, order, at, draft, rival) {
        any next in longer { can_match(horses, order, at + 1, next, rival) }
      }
    }
  } by {
    prove draft.is_free(rival[number], company) and palette.has(rival[number])
    prove every next in longer {
      if is_carried_on(horses, draft, number, next) and next.coats[number] == rival[number] {
        can_match(horses, order, at + 1, next, rival)
      }
    }
  }

  longer
}

// Whether two drafts dress these horses alike.
fn Draft.agrees_with(self, other: Draft, company: [Int]) -> Bool {
  company.all(number => @coats.get(number) == other.coats.get(number))
}

// For each way in which the drafts dress these horses, the one with the fewest changes.
fn best_of(drafts: [Draft], company: [Int]) -> List<Draft> {
  claim every better in result { drafts.has(better) }
  claim every draft in drafts {
    any better in result {
      better.changes <= draft.changes and better.agrees_with(draft, company)
    }
  }

  var kept = List<Draft>()
  ranked = drafts.sorted_by(draft => draft.changes)
  for at, draft in ranked {
    invariant every better in kept { ranked[..at].has(better) }

    if not kept.any(better => better.agrees_with(draft, company)) { kept.push(draft) }
  }

  kept
}

// Whether none of these horses wears the pattern.
fn Draft.is_free(self, pattern: Pattern, company: [Int]) -> Bool {
  company.all(number => @coats.get(number) != pattern)
}

// Every way to carry on a draft by giving this horse a pattern that its company doesn't wear.
fn paint_next(
  horses: [Horse],
  drafts: [Draft],
  company: [Int],
  number: Int,
  palette: [Pattern],
) -> List<Draft> {
  proved require 0 <= number < horses.size
  proved require every draft in drafts {
    draft.coats.size == horses.size and draft.changes <= horses.size
  }

  claim every next in result {
    any draft in drafts {
      is_carried_on(horses, draft, number, next)
        and palette.has(next.coats[number])
        and draft.is_free(next.coats[number], company)
    }
  }

  claim every draft in drafts {
    every pattern in palette {
      if draft.is_free(pattern, company) {
        any next in result {
          is_carried_on(horses, draft, number, next) and next.coats[number] == pattern
        }
      }
    }
  }

  claim never panics

  var longer = List<Draft>()
  for draft in drafts {
    for pattern in palette {
      if not draft.is_free(pattern, company) { continue }
      var next = copy draft
      next.coats[number] = pattern
      if pattern != horses[number].pattern { next.changes += 1 }
      longer.push(next)
    }
  }

  longer
}
