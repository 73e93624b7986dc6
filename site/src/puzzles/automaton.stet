// The Automaton, who plays the other role in a puzzle. players/flawless.stet finds its moves.
import ../players/flawless { best_pattern, best_stay }
import ../players/solver { Position }
import ../rules/forcing { can_force, is_forcing, may_send }
import ../rules/parade { Horse, Parade }
import ../rules/pattern { Pattern }
import ../rules/stay { Stay, show_minutes }
import ./puzzle { Puzzle }

// Paints the horse that's waiting, or else sends one.
pub fn answer(edit parade: Parade, puzzle: Puzzle) {
  proved require parade.horses.size < puzzle.horses()
  proved require parade.waiting is not none
    or (parade.patterns_used() < puzzle.target
      and any minute in 0..show_minutes { parade.crowd(minute) < 3 })
  claim match old parade.waiting {
    some(stay) => parade.waiting is none
      and parade.horses.last() is some(horse)
      and parade.horses == old parade.horses + [Horse { stay, pattern: horse.pattern }]
      and holds_out(old parade.horses, stay, parade.horses, puzzle)
    none => parade.waiting is not none and parade.horses == old parade.horses
  }

  claim puzzle.is_winnable(parade.horses, parade.waiting)
    == puzzle.is_winnable(old parade.horses, old parade.waiting)
  claim never panics except ["deep recursion"]
  claim terminates

  position = Position(parade, parade.horses.size)
  left = puzzle.horses() - parade.horses.size
  if parade.waiting is some(stay) {
    pattern = best_pattern(position, stay, puzzle.target, left) else panic("no pattern fits")
    if not parade.paint(pattern) { panic("the opponent chose a pattern that isn't allowed") }
  } else {
    prove every minute in 0..show_minutes {
      parade.crowd(minute) >= 3
        or may_send(position.horses, Stay { enters: minute, leaves: minute + 1 })
    }

    stay = best_stay(position, puzzle.target, left) else panic("there's no room for a horse")
    prove any pattern: Pattern { not parade.is_worn(pattern) }
    prove every minute in stay.enters..stay.leaves { parade.crowd(minute) < 3 }
    if not parade.send(stay) { panic("the opponent chose a stay that isn't allowed") }
  }
}

// Whether no other way to paint the stay would have lasted for more of the puzzle's horses.
pub spec fn holds_out(before: [Horse], stay: Stay, after: [Horse], puzzle: Puzzle) -> Bool {
  every later in 0..puzzle.horses() - before.size {
    is_forcing(before, stay, puzzle.target, later) or not can_force(after, puzzle.target, later)
  }
}
