// Things that a person does and sees, for the page tests.
import test_tabs { BrowserTab, css }

// Each horse on the chart, as "Apple, 0 to 5, Stars".
pub fn bars(tab: BrowserTab) -> List<Text> {
  List.filled_by(tab.count(css(".bar")), i => {
    tab.attribute(css(".bar:nth-child({i + 1})"), "title") else ""
  })
}

pub fn ring(tab: BrowserTab) -> Text { tab.attribute(css(".ring"), "aria-label") else "" }

// The prompt's heading and the line below it.
pub fn prompt(tab: BrowserTab) -> List<Text> { tab.texts(css(".words h2, .words p")) }

pub fn tally(tab: BrowserTab) -> List<Text> { tab.texts(css(".tally dd")) }
