// What the page does by itself in a game: it makes its own moves, and keeps the ribbons.
import storage
import ./game { Game }
import ./ribbons { Shelf, prize }
import ./show

// These pauses let a person see one move before the next is made.
const painter_pause = 600ms
const ringmaster_pause = 750ms

live saved_shelf = storage.slot("ribbons", Shelf())
pub live shelf = @saved_shelf.value

task play_for_the_page {
  run while show.is_open and show.game.page_may_move()
  restart on show.round

  loop {
    await sleep(if show.turn == :painter { painter_pause } else { ringmaster_pause })
    show.play_page()
  }
}

task award_ribbon {
  run while show.game.is_over()

  shelve(show.game)
}

// This is the only code that may write to the browser's storage, by a claim in app.stet.
fn shelve(game: Game) {
  won = prize(game) else return
  cast = game.cast
  @saved_shelf.change(it => it.add(cast, won))
}
