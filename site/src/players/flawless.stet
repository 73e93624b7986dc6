// Perfect play in either role, for a puzzle's opponent and for its suggestions. There's no chance
// in it. In each function `left` counts the horse that's being sent or painted.
import ../rules/forcing {
  can_force, is_forcing, may_paint, may_send, fewer_horses_never_help, more_horses_never_hurt,
}
import ../rules/parade { Horse }
import ../rules/pattern { Pattern }
import ../rules/stay { Stay }
import ./solver { Position, Target }

// Of stays that are equally good, one of about this many minutes is the easiest to see.
const tidy_minutes = 4

fn tidy_stays(position: Position) -> List<Stay> {
  claim every stay in result { may_send(position.horses, stay) }
  claim every stay: Stay { result.has(stay) or not may_send(position.horses, stay) }

  position.open_stays().sorted_by(stay => (stay.minutes() - tidy_minutes).abs())
}

// The stay that reaches the target soonest, if any is sure to reach it.
pub fn winning_stay(position: Position, target: Target, left: Size) -> Stay? {
  require left > 0
  claim match result {
    some(stay) =>
      may_send(position.horses, stay) and is_forcing(position.horses, stay, target, left - 1)
    none => every stay: Stay {
      not (may_send(position.horses, stay) and is_forcing(position.horses, stay, target, left - 1))
    }
  }

  stays = tidy_stays(position)
  for later in 0..left - 1 {
    if first_forcing(position, stays, target, later) is some(stay) {
      proof more_horses_never_hurt(position.horses, stay, target, later, left - 1)
      return stay
    }
  }

  first_forcing(position, stays, target, left - 1)
}

fn first_forcing(position: Position, stays: [Stay], target: Target, later: Size) -> Stay? {
  claim match result {
    some(stay) => stays.has(stay) and is_forcing(position.horses, stay, target, later)
    none => every stay in stays { not is_forcing(position.horses, stay, target, later) }
  }

  for stay in stays {
    if position.is_forcing(stay, target, later) { return stay }
  }

  none
}

// The topmost pattern that keeps the ringmaster short of the target, if any does.
pub fn winning_pattern(position: Position, stay: Stay, target: Target, left: Size) -> Pattern? {
  require left > 0
  claim (result is none) == is_forcing(position.horses, stay, target, left - 1)
  claim if result is some(pattern) {
    may_paint(position.horses, stay, pattern)
      and not can_force(position.horses + [Horse { stay, pattern }], target, left - 1)
  }

  met = position.met_by(stay)
  for pattern in Pattern.all {
    if not met.has(pattern) and not position.after(stay, pattern).can_force(target, left - 1) {
      return pattern
    }
  }

  none
}

// Returns none only if there's no room in the ring.
pub fn best_stay(position: Position, target: Target, left: Size) -> Stay? {
  require left > 0
  claim if result is some(stay) { may_send(position.horses, stay) }
  claim every other: Stay {
    if may_send(position.horses, other) {
      result is some(stay)
        and (is_forcing(position.horses, stay, target, left - 1)
          or not is_forcing(position.horses, other, target, left - 1))
    }
  }

  if winning_stay(position, target, left) is some(stay) { return stay }
  tidy_stays(position).min_by(stay => {
    (-traps(position, stay, target, left - 1), -position.met_by(stay).size())
  })
}

// How many of the patterns that fit this stay would lose for the painter.
fn traps(position: Position, stay: Stay, target: Target, later: Size) -> Size {
  met = position.met_by(stay)
  Pattern.all.count(pattern => {
    not met.has(pattern) and position.after(stay, pattern).can_force(target, later)
  })
}

// Returns none only if every pattern clashes.
pub fn best_pattern(position: Position, stay: Stay, target: Target, left: Size) -> Pattern? {
  claim (result is none) == every pattern: Pattern { not may_paint(position.horses, stay, pattern) }

  // If this pattern loses within some number of horses, so does every other.
  claim if result is some(pattern) {
    may_paint(position.horses, stay, pattern) and every later in 0..left {
      is_forcing(position.horses, stay, target, later)
        or not can_force(position.horses + [Horse { stay, pattern }], target, later)
    }
  }

  for later in reverse 0..left {
    if winning_pattern(position, stay, target, later + 1) is some(pattern) {
      spec painted = position.horses + [Horse { stay, pattern }]
      prove every fewer in 0..=later { not can_force(painted, target, fewer) } by {
        fewer_horses_never_help(painted, target, fewer, later)
      }

      return pattern
    }
  }

  met = position.met_by(stay)
  Pattern.all.first_where(pattern => not met.has(pattern))
}
