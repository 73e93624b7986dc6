// The game that's on the page, and the page's own moves in it.
import random
import storage
import ./game { Cast, Game }
import ./lineup
import ./ribbons { Shelf, standing }
import ./rules/pattern { Pattern }
import ./rules/stay { Stay }

// These pauses let a person see one move before the next is made.
const painter_pause = 600ms
const ringmaster_pause = 750ms

pub var game = Game(Cast {})
pub var is_open = false

// Counts the games, so that whatever belongs to one can start afresh with the next.
pub var round = 0

// The pattern that the painter last tried to give the waiting horse, if that wasn't allowed.
pub var refused: Pattern? = none

pub live turn = @game.turn()
pub live performers = lineup.as_painted(@game.parade)

live saved_shelf = storage.slot("ribbons", Shelf {})
pub live shelf = @saved_shelf.value

pub fn start(cast: Cast) {
  @game = Game(cast)
  @is_open = true
  @refused = none
  @round += 1
}

pub fn leave() { @is_open = false }

// Returns false if the horse can't be sent.
pub fn send(stay: Stay) -> Bool { @game.send(stay) }

pub fn close() { @game.close() }

pub fn paint(pattern: Pattern) {
  if not @is_open or not @game.person_may_paint() { return }
  @refused = if @game.paint(pattern) { none } else { pattern }
}

pub fn fresh_rng() -> random.Rng { random.new(Random.bytes(8).load_le64(0)) }

task play_for_the_page {
  run while @is_open and @game.page_may_move()
  restart on @round

  loop {
    await sleep(if @turn == :painter { painter_pause } else { ringmaster_pause })
    var rng = fresh_rng()
    @game.play_page(edit rng)
  }
}

task award_ribbon {
  run while @game.is_over()

  won = standing(@game) else return
  cast = @game.cast
  @saved_shelf.change(it => it.add(cast, won))
}
