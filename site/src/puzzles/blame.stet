// Looks back over a failed puzzle for the move that lost it.
import ../game { Game }
import ../players/solver { Position }
import ../rules/parade { Horse, Parade }
import ../rules/stay { Stay }
import ./puzzle { Move, Puzzle }

// The horse on which the player threw the win away, and a move that would have kept it.
pub data Blunder { number: Int, better: Move }

// The horse that was waiting when the player made their move for this one.
pub fn faced(puzzle: Puzzle, horse: Horse) -> Stay? {
  if puzzle.role() == :painter { horse.stay } else { none }
}

spec fn played(puzzle: Puzzle, horse: Horse) -> Move {
  if puzzle.role() == :painter { :paint(horse.pattern) } else { :send(horse.stay) }
}

spec fn would_keep(puzzle: Puzzle, horses: [Horse], number: Int, move: Move) -> Bool {
  require 0 <= number < horses.size

  puzzle.keeps_the_win(horses[..number], faced(puzzle, horses[number]), move)
}

// Whether some move for this horse would have won, and the player's didn't.
pub spec fn threw_it_away(puzzle: Puzzle, horses: [Horse], number: Int) -> Bool {
  require 0 <= number < horses.size

  not would_keep(puzzle, horses, number, played(puzzle, horses[number]))
    and any move: Move { would_keep(puzzle, horses, number, move) }
}

// Returns none unless the game is a failed puzzle, so this gives nothing away during play.
pub fn first_blunder(game: Game) -> Blunder? {
  spec horses = game.parade.horses
  claim result is none or game.is_failed()
  claim if game.is_failed() and game.cast.puzzle is some(puzzle) {
    every number in puzzle.given.horses.size..(result?.number else horses.size) {
      number < horses.size and not threw_it_away(puzzle, horses, number)
    }
  }

  claim if result is some(blunder) and game.cast.puzzle is some(puzzle) {
    puzzle.given.horses.size <= blunder.number < horses.size
      and threw_it_away(puzzle, horses, blunder.number)
      and would_keep(puzzle, horses, blunder.number, blunder.better)
  }

  puzzle = try game.cast.puzzle
  if not game.is_failed() { return none }
  for number in puzzle.given.horses.size..game.parade.horses.size {
    if better_move(puzzle, game.parade, number) is some(better) {
      return Blunder { number, better }
    }
  }

  none
}

fn better_move(puzzle: Puzzle, parade: Parade, number: Int) -> Move? {
  require 0 <= number < parade.horses.size <= puzzle.horses()
  claim (result is not none) == threw_it_away(puzzle, parade.horses, number)
  claim if result is some(move) { would_keep(puzzle, parade.horses, number, move) }

  horse = parade.horses[number]
  later = puzzle.horses() - number - 1
  is_kept = match puzzle.role() {
    :ringmaster => Position(parade, number).is_forcing(horse.stay, puzzle.target, later)
    :painter => not Position(parade, number + 1).can_force(puzzle.target, later)
  }

  if is_kept { return none }
  puzzle.winning_move(Position(parade, number), faced(puzzle, horse))
}
