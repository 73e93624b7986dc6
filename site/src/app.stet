import storage
import widgets/dialog
import widgets/shortcuts
import ./art/coats { CoatTiles }
import ./backstage  // Nothing in it is called, but its task makes the page's moves.
import ./ribbons { Shelf, prize }
import ./rules/pattern { Pattern }
import ./saved_prizes
import ./show
import ./sitting { Sitting }
import ./stars { StarChart, star_won }
import ./views/masthead { Masthead }
import ./views/play { Play }
import ./views/programme { Programme }
import ./views/sketch

// These claims cover every handler and task. A Sitting never replaces a game that's in play, and
// nothing makes a second Sitting.
claim never uses Sitting.new except [show.sitting]

// A person's unfinished parade is put away only once they've agreed to that.
claim before Sitting.leave(sitting) {
  game = sitting.game
  is_watched = game.cast.ringmaster != :person and game.cast.painter != :person
  is_untouched = match game.cast.puzzle {
    some(puzzle) => game.parade == puzzle.given
    none => game.parade.horses.is_empty()
  }

  is_watched or game.is_over() or is_untouched or dialog.confirm returned true
}

// A ribbon is shelved only for a finished game that won it, and against that game's opponent.
claim before Shelf.add(_, cast, won) {
  any prize(game) returned ribbon { game.cast == cast and ribbon == some(won) }
}

// A star is pinned up only for the puzzle that won it.
claim before StarChart.add(_, puzzle, won) {
  any star_won(game) returned star { game.cast.puzzle == some(puzzle) and star == some(won) }
}

// Only these three functions save anything, and they do it through these two slots.
claim never uses Storage.set except [
  saved_prizes.take_in_earlier_ribbons,
  saved_prizes.award_ribbon,
  saved_prizes.award_star,
  saved_prizes.saved_shelf,
  saved_prizes.saved_stars,
]

// Nothing makes an empty shelf or chart to save over the real one.
claim never uses Shelf.new except [saved_prizes.saved_shelf]
claim never uses StarChart.new except [saved_prizes.saved_stars]

// Every slot is in the one area that outlasts a browser that's killed.
claim before storage.slot(area: area) { area == :unsent }

const pot_keys: List<shortcuts.Command<Pattern>> = Pattern.all.map(pattern => {
  shortcuts.Command { id: pattern, label: pattern.label, keys: "{Int(pattern) + 1}" }
})

view Page() {
  var listener = shortcuts.Listener()

  fn press(key: KeyEvent) {
    if key.key == "Escape" { sketch.rub_out() }
    if not key.repeat and @listener.press(key, pot_keys) is some(pattern) { show.paint(pattern) }
  }

  // On a phone, the opponent that was chosen may be a long way down the page.
  task return_to_top {
    restart on show.is_open, programme.shows_puzzles

    Window.scroll_into_view("masthead")
  }

  <div class="page light" on.keydown={press(event)}>
    <CoatTiles/>
    <Masthead/>
    <main class="tent">
      if show.is_open { <Play key={show.round}/> } else { <Programme/> }
    </main>
  </div>
}
