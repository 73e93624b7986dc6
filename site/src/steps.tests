// Things that a person does and sees, for the page tests.
import test_tabs { BrowserTab, css, open_tab, wait }

// Each horse on the chart, as "Apple, 0 to 5, Stars".
pub fn bars(tab: BrowserTab) -> List<Text> {
  List.filled_by(tab.count(css(".bar")), i => {
    tab.attribute(css(".bar:nth-child({i + 1})"), "title") else ""
  })
}

// The names of the horses whose own bars show that their coats changed.
pub fn shown_as_changed(tab: BrowserTab) -> List<Text> {
  var names = List<Text>()
  for i, title in bars(tab) {
    if tab.is_visible(css(".bar:nth-child({i + 1}) .changed")) { names.push(title.cut(',').0) }
  }

  names
}

pub fn ring(tab: BrowserTab) -> Text { tab.attribute(css(".ring"), "aria-label") else "" }

// The prompt's heading and the line below it.
pub fn prompt(tab: BrowserTab) -> List<Text> { tab.texts(css(".words h2, .words p")) }

pub fn tally(tab: BrowserTab) -> List<Text> { tab.texts(css(".tally dd")) }

pub fn open_game(button: Str) -> BrowserTab {
  tab = open_tab("/")
  tab.click(button)
  tab
}

// Sends a horse with the slider, which needs no layout, and waits for the page to paint it.
pub fn send(tab: BrowserTab, enters: Int, leaves: Int) {
  // A slider that isn't moved sketches nothing, so this moves it even for the same stay again.
  tab.type("Enters", "0")
  tab.type("Leaves", "0")
  tab.type("Leaves", "{leaves}")
  tab.type("Enters", "{enters}")
  tab.click("Send in")
  wait(700ms)
}

pub const to_puzzles = "Learn the tricks in twelve puzzles"

pub fn open_puzzle(title: Str) -> BrowserTab {
  tab = open_game(to_puzzles)
  tab.click(title)
  tab
}

// Paints the waiting horse, and waits for the page to send the next.
pub fn paint(tab: BrowserTab, pattern: Str) {
  tab.click(pattern)
  wait(800ms)
}
