// The game that a page holds, and the only ways in which it can be changed or replaced.
import random { Rng }
import ./cast { Cast }
import ./game { Game, keeps_horses }
import ./puzzles/puzzle { Move }
import ./rules/pattern { Pattern }
import ./rules/stay { Stay }

pub type Sitting {
  pub readonly game: Game,
  pub readonly is_open: Bool,
  // Counts the games, so that whatever belongs to one can start afresh with the next.
  pub readonly round: Int,
}
  // A game that's in play is never replaced, and its horses stay as they are.
  claim every method {
    if old @is_in_play() {
      @round == old @round and @game.cast == old @game.cast and keeps_horses(old @game, @game)
    }
  }
  // It's put away only by `leave`.
  claim every method except [leave] {
    if old @is_open { @is_open }
  }

pub fn Sitting.new() -> Sitting { Sitting { game: Game(Cast {}), is_open: false, round: 0 } }

spec fn Sitting.is_in_play(self) -> Bool { @is_open and not @game.is_over() }

// Does nothing while a game is in play.
pub fn Sitting.start(edit self, cast: Cast) {
  claim if not old @is_in_play() { @is_open and @game == Game(cast) and @round != old @round }

  if @is_open and not @game.is_over() { return }
  @game = Game(cast)
  @is_open = true
  @round += 1
}

pub fn Sitting.leave(edit self) {
  claim not @is_open

  @is_open = false
}

pub fn Sitting.send(edit self, stay: Stay) -> Bool { @game.send(stay) }

pub fn Sitting.paint(edit self, pattern: Pattern) -> Bool { @game.paint(pattern) }

pub fn Sitting.close(edit self) { @game.close() }

pub fn Sitting.suggest(edit self) -> Move? { @game.suggest() }

pub fn Sitting.play_page(edit self, edit rng: Rng) { @game.play_page(edit rng) }
