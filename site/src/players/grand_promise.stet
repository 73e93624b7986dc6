// The Great Trotter's promise of all seven patterns, proved of a whole game. grand_proof.stet
// proves it of his script, and a Game claims that his parade keeps to that script.
import ../game { Game }
import ../rules/parade { Horse }
import ../rules/pattern { Pattern }
import ./grand_proof { is_on_script, stays_on_script, the_script_forces_seven, the_script_has_room }
import ./grand_script { script }

// Whoever paints, a game against The Great Trotter can end only with all seven patterns.
pub proof fn trotter_always_gets_seven(game: Game) {
  require game.cast.ringmaster == :character(:grand)
  claim game.parade.horses.size <= 36
  claim if game.is_over() { game.parade.patterns_used() == 7 }

  trotter_always_has_a_horse(game)
}

pub proof fn trotter_always_has_a_horse(game: Game) {
  spec parade = game.parade
  claim if game.cast.ringmaster == :character(:grand)
      and parade.waiting is none
      and parade.patterns_used() < 7 {
    script(parade.horses).get(parade.horses.size) is some(next)
      and every minute in next.enters..next.leaves { parade.crowd(minute) < 3 }
  }

  if game.cast.ringmaster != :character(:grand) or parade.waiting is not none { return }
  if script(parade.horses).get(parade.horses.size) is some(next) {
    the_script_has_room(parade, next)
  } else {
    the_script_forces_seven(parade)
  }
}

pub proof fn painting_keeps_to_the_script(game: Game) {
  claim if game.cast.ringmaster == :character(:grand) and game.parade.waiting is some(stay) {
    every pattern: Pattern { is_on_script(game.parade.horses + [Horse { stay, pattern }]) }
  }

  if game.cast.ringmaster == :character(:grand) and game.parade.waiting is some(stay) {
    prove every pattern: Pattern {
      is_on_script(game.parade.horses + [Horse { stay, pattern }])
    } by {
      stays_on_script(game.parade.horses, Horse { stay, pattern })
    }
  }
}
