// Finds the painting that changes the fewest of the painter's coats, given the patterns to use.
//
// It paints the horses in the order in which they enter, and tries every pattern on each. A horse
// that has left can't clash with any that's still to come. So of the drafts that dress the ring
// alike it keeps just the best, and with three patterns there are never more than six.
import ./parade { Horse }
import ./pattern { Pattern }

// How many horses a painting gives another coat than the painter did.
pub fn changes(horses: [Horse], painting: [Pattern]) -> Int {
  require painting.size == horses.size

  numbers(horses).count(number => painting[number] != horses[number].pattern)
}

fn numbers(horses: [Horse]) -> List<Int> { List.filled_by(horses.size, number => number) }

// A painting that's under way. The horses that it hasn't reached still have the painter's coats.
data Draft { coats: List<Pattern>, changes: Int }

// Returns none if the horses can't be painted from this palette.
pub fn closest_painting(horses: [Horse], palette: [Pattern]) -> List<Pattern>? {
  order = numbers(horses).sorted_by(number => horses[number].stay.enters)
  var drafts: List<Draft> = [Draft { coats: horses.map(horse => horse.pattern), changes: 0 }]
  for at, number in order {
    company = order[..at].filter(other => horses[other].stay.leaves > horses[number].stay.enters)
    drafts = paint_next(horses, best_of(drafts, company), company, number, palette)
  }

  drafts.min_by(draft => draft.changes)?.coats
}

// For each way in which the drafts dress these horses, the one with the fewest changes.
fn best_of(drafts: [Draft], company: [Int]) -> List<Draft> {
  var kept = List<Draft>()
  for draft in drafts.sorted_by(draft => draft.changes) {
    if not kept.any(better => company.all(other => better.coats[other] == draft.coats[other])) {
      kept.push(draft)
    }
  }

  kept
}

// Every way to carry on a draft by giving this horse a pattern that its company doesn't wear.
fn paint_next(
  horses: [Horse],
  drafts: [Draft],
  company: [Int],
  number: Int,
  palette: [Pattern],
) -> List<Draft> {
  var longer = List<Draft>()
  for draft in drafts {
    for pattern in palette {
      if company.any(other => draft.coats[other] == pattern) { continue }
      var next = copy draft
      next.coats[number] = pattern
      if pattern != horses[number].pattern { next.changes += 1 }
      longer.push(next)
    }
  }

  longer
}
