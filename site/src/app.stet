import widgets/shortcuts
import ./art/coats { CoatTiles }
import ./rules/pattern { Pattern }
import ./show
import ./views/masthead { Masthead }
import ./views/play { Play }
import ./views/programme { Programme }
import ./views/sketch

const pot_keys: List<shortcuts.Command<Pattern>> = Pattern.all.map(pattern => {
  shortcuts.Command { id: pattern, label: pattern.label, keys: "{Int(pattern) + 1}" }
})

view Page() {
  var listener = shortcuts.Listener()

  fn press(key: KeyEvent) {
    if key.key == "Escape" { sketch.rub_out() }
    if not key.repeat and @listener.press(key, pot_keys) is some(pattern) { show.paint(pattern) }
  }

  // On a phone, the opponent that was chosen may be a long way down the page.
  task return_to_top {
    restart on show.is_open

    Window.scroll_into_view("masthead")
  }

  <div class="page light" on.keydown={press(event)}>
    <CoatTiles/>
    <Masthead/>
    <main class="tent">
      if show.is_open { <Play key={show.round}/> } else { <Programme/> }
    </main>
  </div>
}
