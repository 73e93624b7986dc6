// Why puzzles are fair. book.tests shows that each begins winnable, and a game's own claims that
// the opponent's move and a suggested one both keep it so. These proofs do the rest.
import ../game { Game }
import ../rules/forcing { can_force, is_forcing, may_paint, may_send, patterns_among }
import ../rules/parade { Horse, Parade }
import ../rules/pattern { Pattern }
import ../rules/stay { Stay }
import ./blame { faced, first_blunder, threw_it_away }
import ./puzzle { Move, Puzzle }

// The moves that the solver weighs are just those that a parade takes.
pub proof fn the_solver_plays_by_the_rules(parade: Parade, stay: Stay, pattern: Pattern) {
  claim parade.waiting is not none
    or may_send(parade.horses, stay)
      == every minute in stay.enters..stay.leaves { parade.crowd(minute) < 3 }
  claim may_paint(parade.horses, stay, pattern) == not parade.clashes(stay, pattern)
  claim patterns_among(parade.horses) == parade.patterns_used()
}

// While a puzzle is winnable, Suggest has a move to show, and otherwise it has none.
pub proof fn a_winnable_puzzle_has_a_winning_move(game: Game, puzzle: Puzzle) {
  require game.cast.puzzle == some(puzzle), game.person_may_send() or game.person_may_paint()
  claim game.is_winnable() == any move: Move {
    puzzle.keeps_the_win(game.parade.horses, game.parade.waiting, move)
  }

  some_move_keeps_the_win(puzzle, game.parade.horses, game.parade.waiting)
}

proof fn some_move_keeps_the_win(puzzle: Puzzle, horses: [Horse], waiting: Stay?) {
  require horses.size < puzzle.horses(), (waiting is none) == (puzzle.role() == :ringmaster)
  require waiting is not none or patterns_among(horses) < puzzle.target
  claim puzzle.is_winnable(horses, waiting)
    == any move: Move { puzzle.keeps_the_win(horses, waiting, move) }

  prove every stay: Stay {
    puzzle.keeps_the_win(horses, none, :send(stay))
      == (may_send(horses, stay) and puzzle.is_winnable(horses, stay))
  }

  if waiting is some(stay) {
    prove every pattern: Pattern {
      puzzle.keeps_the_win(horses, waiting, :paint(pattern))
        == (may_paint(horses, stay, pattern)
          and puzzle.is_winnable(horses + [Horse { stay, pattern }], none))
    }
  }
}

// A puzzle that's played out is solved just if it's still winnable at the end.
pub proof fn a_win_that_is_kept_solves_it(game: Game) {
  require game.cast.puzzle is not none, game.is_over(), game.turn() != :over(:closed)
  claim game.is_solved() == game.is_winnable()

  // Short of the target and of the last horse, only a full ring ends it.
  spec horses = game.parade.horses
  prove patterns_among(horses) == game.parade.patterns_used()
  if game.turn() == :over(:ring_full) {
    prove every stay: Stay {
      game.parade.crowd(stay.enters) == 3 and not may_send(horses, stay)
    }
  }
}

// If a fair puzzle is failed and no horse is blamed, the player gave up while they could still win.
pub proof fn every_failure_is_explained(game: Game, puzzle: Puzzle) {
  require game.cast.puzzle == some(puzzle), puzzle.is_fair()
  require game.is_failed(), first_blunder(game) is none
  claim game.turn() == :over(:closed) and game.is_winnable()

  winnable_until_thrown_away(game, puzzle, game.parade.horses.size)
  if game.turn() != :over(:closed) { a_win_that_is_kept_solves_it(game) }
}

proof fn winnable_until_thrown_away(game: Game, puzzle: Puzzle, count: Int) {
  spec horses = game.parade.horses

  require game.cast.puzzle == some(puzzle), puzzle.is_fair(), game.is_over()
  require puzzle.given.horses.size + Int(puzzle.role() == :painter) <= count <= horses.size
  require every number in puzzle.given.horses.size..count {
    not threw_it_away(puzzle, horses, number)
  }

  claim puzzle.is_winnable(horses[..count], none)

  if count == puzzle.given.horses.size { return }

  spec number = count - 1
  it_was_allowed(game.parade, number)
  if number > puzzle.given.horses.size { winnable_until_thrown_away(game, puzzle, number) }

  one_horse_later(puzzle, horses, number)
}

proof fn one_horse_later(puzzle: Puzzle, horses: [Horse], number: Int) {
  require 0 <= number < horses.size <= puzzle.horses()
  require may_paint(horses[..number], horses[number].stay, horses[number].pattern)
  require puzzle.is_winnable(horses[..number], faced(puzzle, horses[number]))
  require not threw_it_away(puzzle, horses, number)
  claim puzzle.is_winnable(horses[..number + 1], none)

  spec horse = horses[number]
  prove horses[..number + 1]
    == horses[..number] + [Horse { stay: horse.stay, pattern: horse.pattern }]
  if puzzle.role() == :ringmaster and patterns_among(horses[..number]) >= puzzle.target { return }
  some_move_keeps_the_win(puzzle, horses[..number], faced(puzzle, horse))
}

// Each horse of a parade could be sent and painted as it was, after those before it.
proof fn it_was_allowed(parade: Parade, number: Int) {
  require 0 <= number < parade.horses.size

  spec horse = parade.horses[number]
  claim may_send(parade.horses[..number], horse.stay)
  claim may_paint(parade.horses[..number], horse.stay, horse.pattern)
}
