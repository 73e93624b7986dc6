// Things that a person does and sees, for the page tests.
import test_tabs { BrowserTab, css, open_tab, wait }

// Each horse on the chart, as "Apple, 0 to 5, Stars".
pub fn bars(tab: BrowserTab) -> List<Text> {
  List.filled_by(tab.count(css(".bar")), i => {
    tab.attribute(css(".bar:nth-child({i + 1})"), "title") else ""
  })
}

// The names of the horses whose bars have peaks.
pub fn with_peaks(tab: BrowserTab) -> List<Text> {
  var names = List<Text>()
  for i, title in bars(tab) {
    if tab.is_visible(css(".bar:nth-child({i + 1}) .peak")) { names.push(title.cut(',').0) }
  }

  names
}

// The ribbon on the opening screen, as "Your best: Gold".
pub fn best_against(tab: BrowserTab, name: Str) -> Text? {
  tab.attribute("Play against {name}", "title")
}

pub fn ring(tab: BrowserTab) -> Text { tab.attribute(css(".ring"), "aria-label") else "" }

// The prompt's heading and the line below it.
pub fn prompt(tab: BrowserTab) -> List<Text> { tab.texts(css(".words h2, .words p")) }

pub fn tally(tab: BrowserTab) -> List<Text> { tab.texts(css(".tally dd")) }

// Which of As painted and With hindsight is selected. Neither is there during play.
pub fn painting_on_show(tab: BrowserTab) -> List<Text> { tab.texts(css("[aria-pressed=true]")) }

pub fn open_game(button: Str) -> BrowserTab {
  tab = open_tab("/")
  tab.click(button)
  tab
}

pub const to_puzzles = "Learn the tricks in twelve puzzles"

pub fn open_puzzle(title: Str) -> BrowserTab {
  tab = open_game(to_puzzles)
  tab.click(title)
  tab
}

// The page pauses before each of its moves. These waits are long enough for one move, and not two.
pub fn wait_for_painter() { wait(700ms) }

pub fn wait_for_ringmaster() { wait(800ms) }

// The ringmaster's pause is the longer.
pub fn wait_for_either_role() { wait_for_ringmaster() }

// From the end of a game until just after the repainting has started by itself.
pub fn wait_for_repainting_to_start() { wait(2100ms) }

// Sketches a stay with the slider, which needs no layout.
pub fn sketch(tab: BrowserTab, enters: Int, leaves: Int) {
  // A slider that isn't moved sketches nothing, so this moves it even for the same stay again.
  tab.type("Enters", "0")
  tab.type("Leaves", "0")
  tab.type("Leaves", "{leaves}")
  tab.type("Enters", "{enters}")
}

// Sends a horse, and waits for the page to paint it.
pub fn send(tab: BrowserTab, enters: Int, leaves: Int) {
  sketch(tab, enters, leaves)
  tab.click("Send in")
  wait_for_painter()
}

// Paints the waiting horse, and waits for the page to send the next.
pub fn paint(tab: BrowserTab, pattern: Str) {
  tab.click(pattern)
  wait_for_ringmaster()
}

// Gives the waiting horse the topmost pot that fits. The keys after that one find no horse to
// paint.
pub fn paint_topmost(tab: BrowserTab) {
  for key in 1..=7 { tab.press("{key}") }
}

// Gives each of the page's next horses a pot of its own, from the top.
pub fn open_pots(tab: BrowserTab, count: Int) {
  for key in 1..=count {
    wait_for_ringmaster()
    tab.press("{key}")
  }
}

// Gives each of the page's horses the topmost pot that fits, until the game ends.
pub fn paint_the_rest(tab: BrowserTab) {
  while not tab.is_visible("Play again") {
    wait_for_ringmaster()
    paint_topmost(tab)
  }
}

// Against Dot, these eight horses force four patterns, with only two in the ring at once.
pub fn send_four_pattern_trap(tab: BrowserTab, start: Int = 0) {
  for (enters, leaves) in [(0, 1), (2, 3), (4, 5), (6, 7), (0, 2), (5, 7), (1, 4), (3, 6)] {
    send(tab, start + enters, start + leaves)
  }
}

// Opens a game for two players, and sends and paints these horses.
pub fn two_player_parade(horses: [(Int, Int, Str)]) -> BrowserTab {
  tab = open_game("Two players, one screen")
  for (enters, leaves, pattern) in horses {
    send(tab, enters, leaves)
    tab.click(pattern)
  }

  tab
}
