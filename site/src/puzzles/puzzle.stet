// A puzzle: a parade that has already begun, a goal, and a few horses to meet it with.
import ../cast { full_stable }
import ../players/flawless { winning_pattern, winning_stay }
import ../players/solver { Position, Target }
import ../rules/forcing { can_force, is_forcing, may_paint, may_send }
import ../rules/parade { Horse, Parade }
import ../rules/pattern { Pattern }
import ../rules/stay { Stay }

pub type Role = ringmaster | painter

pub data Puzzle {
  // A star is saved under this name, so changing it loses the star.
  key id: Text,
  title: Text,
  lesson: Text,
  // A painter's puzzle begins with a horse waiting, and a ringmaster's doesn't.
  given: Parade,
  // The ringmaster wins once this many patterns are worn, so a painter has to keep to one fewer.
  target: Target,
  // The horses that are still to be painted at the start.
  left: Int,
}
  where 1 <= left <= 3
    and 1 <= given.horses.size <= full_stable - left
    and given.patterns_used() < target

pub fn Puzzle.role(self) -> Role {
  if @given.waiting is none { :ringmaster } else { :painter }
}

pub fn Puzzle.horses(self) -> Int { @given.horses.size + @left }

pub fn Puzzle.goal(self) -> Text {
  match @role() {
    :ringmaster => "Force {@target}"
    :painter => "Keep to {@target - 1}"
  }
}

// Whether the player can be sure of solving it from here, whatever the opponent does.
pub spec fn Puzzle.is_winnable(self, horses: [Horse], waiting: Stay?) -> Bool {
  left = @horses() - horses.size
  is_forced = match waiting {
    some(stay) => is_forcing(horses, stay, @target, left - 1)
    none => can_force(horses, @target, left)
  }

  is_forced == (@role() == :ringmaster)
}

pub spec fn Puzzle.is_fair(self) -> Bool { @is_winnable(@given.horses, @given.waiting) }

// A move in either role.
pub type Move = send(Stay) | paint(Pattern)

// Whether this move is allowed, and leaves the puzzle winnable.
pub spec fn Puzzle.keeps_the_win(self, horses: [Horse], waiting: Stay?, move: Move) -> Bool {
  match move {
    :send(stay) => waiting is none and may_send(horses, stay) and @is_winnable(horses, stay)
    :paint(pattern) => waiting is some(stay)
      and may_paint(horses, stay, pattern)
      and @is_winnable(horses + [Horse { stay, pattern }], none)
  }
}

// A move that wins on the player's turn, if there is one.
pub fn Puzzle.winning_move(self, position: Position, waiting: Stay?) -> Move? {
  require position.horses.size < @horses(), (waiting is none) == (@role() == :ringmaster)
  claim match result {
    some(move) => @keeps_the_win(position.horses, waiting, move)
    none => every move: Move { not @keeps_the_win(position.horses, waiting, move) }
  }

  left = @horses() - position.horses.size
  match waiting {
    some(stay) => Move.paint(try winning_pattern(position, stay, @target, left))
    none => Move.send(try winning_stay(position, @target, left))
  }
}
