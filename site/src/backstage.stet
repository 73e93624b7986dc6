// What the page does by itself in a game: it makes its own moves, and keeps the ribbons and stars.
import json
import storage
import ./game { Game }
import ./ribbons { Shelf, prize }
import ./show
import ./stars { StarChart, star_won }

// These pauses let a person see one move before the next is made.
const painter_pause = 600ms
const ringmaster_pause = 750ms

// In this area a prize outlasts even a browser that's killed just after it's won.
live saved_shelf = storage.slot("ribbons", Shelf(), area: :unsent)
pub live shelf = @saved_shelf.value

live saved_stars = storage.slot("stars", StarChart(), area: :unsent)
pub live star_chart = @saved_stars.value

task play_for_the_page {
  run while show.is_open and show.game.page_may_move()
  restart on show.round

  loop {
    await sleep(if show.turn == :painter { painter_pause } else { ringmaster_pause })
    show.play_page()
  }
}

task award_prize {
  run while show.game.is_over()

  shelve(show.game)
  pin_star(show.game)
}

// Earlier versions of the page kept their ribbons in `:local`, and a tab that's still running one
// may add more. They're only read from there, and copied to the shelf.
fn earlier_shelf() -> Shelf? { json.try_decode<Shelf>(try Storage.get(:local, "ribbons")) }

task shelve_earlier_ribbons { shelve(show.game) }

live other_tabs = storage.watch("ribbons", on.outside_change: shelve(show.game))

// These two are the only code that may write to the browser's storage, by a claim in app.stet.
fn shelve(game: Game) {
  if earlier_shelf() is some(earlier) { @saved_shelf.change(it => it.take_in(earlier)) }

  won = prize(game) else return
  cast = game.cast
  @saved_shelf.change(it => it.add(cast, won))
}

fn pin_star(game: Game) {
  won = star_won(game) else return
  puzzle = game.cast.puzzle else return
  @saved_stars.change(it => it.add(puzzle, won))
}
