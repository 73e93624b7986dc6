// The ribbons and stars that are kept in the browser. By a claim in app.stet, only this file saves
// anything.
import json
import storage
import ./game { Game }
import ./ribbons { Shelf, prize }
import ./show
import ./stars { StarChart, star_won }

// In this area a prize outlasts even a browser that's killed just after it's won.
live saved_shelf = storage.slot("ribbons", Shelf(), area: :unsent)
pub live shelf = @saved_shelf.value

live saved_stars = storage.slot("stars", StarChart(), area: :unsent)
pub live star_chart = @saved_stars.value

task catch_up_on_opening { take_in_earlier_ribbons() }

task award_prizes {
  run while show.game.is_over()

  // Some may have gone unheard, or have come when there was no room to save them.
  take_in_earlier_ribbons()
  award_ribbon(show.game)
  award_star(show.game)
}

// Nothing has to read this. It listens for as long as the page is open.
live ribbon_listener = storage.watch("ribbons", on.outside_change: catch_up_with_other_tabs())

fn catch_up_with_other_tabs() {
  take_in_earlier_ribbons()

  // A tab that saved at the same moment as this one may have written over the ribbon just won.
  if show.game.is_over() { award_ribbon(show.game) }
}

// Earlier versions of the page kept their ribbons in `:local`, and a tab that's still running one
// may add more. They're only read from there, and copied to the shelf.
fn take_in_earlier_ribbons() {
  text = Storage.get(:local, "ribbons") else return
  earlier = json.try_decode<Shelf>(text) else return
  @saved_shelf.change(it => it.take_in(earlier))
}

fn award_ribbon(game: Game) {
  won = prize(game) else return
  cast = game.cast
  @saved_shelf.change(it => it.add(cast, won))
}

fn award_star(game: Game) {
  won = star_won(game) else return
  puzzle = game.cast.puzzle else return
  @saved_stars.change(it => it.add(puzzle, won))
}
