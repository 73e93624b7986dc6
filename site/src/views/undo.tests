// A scroll that begins on the chart or its sliders leaves them as they were, and a drag that's
// called off puts back the sketch.
import test_tabs { BrowserTab, css, open_tab, wait }
import ../screens { Screen, reach }
import ../steps { bars, open_game, open_puzzle, prompt, wait_for_painter }

with test_tabs

test "a finger that scrolls the page over the chart changes nothing" {
  screen = each(Screen.sketching, Screen.two_players, Screen.last_horse, Screen.repainting)
  tab = open_tab("/")
  tab.resize(390, 640)
  reach(tab, screen)
  before = tab.screen()
  tab.finger_down(css(".track"), 200.0, 120.0)
  tab.finger_move(css(".track"), 200.0, 20.0)
  tab.finger_up()
  expect tab.screen() == before
}

// The sketch's handles are 17 and 101 pixels along.
test "a scroll that begins anywhere on the chart or its sliders changes nothing" {
  set_time_limit(4m)
  screen = each(Screen.sketching, Screen.unsketched, Screen.repainting, Screen.resting)
  tab = open_tab("/")
  tab.resize(390, 660)
  reach(tab, screen)
  before = tab.screen()
  sliders = css(".handles, .scrubber")
  height = tab.bounding_box(sliders).height
  for (target, y) in [(css(".track"), 200.0), (sliders, height * 0.3), (sliders, height * 0.7)] {
    for x in [17.0, 50.0, 101.0, 190.0] {
      for (across, down) in [(0.0, -96.0), (0.0, 24.0), (40.0, -96.0), (90.0, -96.0)] {
        tab.finger_down(target, x, y)
        tab.finger_move(target, x + across, y + down)
        tab.finger_up()
        expect tab.screen() == before
      }
    }
  }
}

// Chromium does both for some swipes of very nearly 45 degrees, depending on how it rounds them.
test "a slider that goes on moving during a scroll is put back, until the finger lifts" {
  tab = open_tab("/")
  tab.resize(390, 660)
  reach(tab, :sketching)
  tab.finger_down(css(".handles"), 190.0, 33.0)
  tab.finger_move(css(".handles"), 190.0, -60.0)
  tab.type("Leaves", "30")
  tab.finger_up()
  expect prompt(tab)[0] == "Biscuit would stay from 2 to 12" and tab.value("Leaves") == "12"
  tab.type("Leaves", "30")
  expect prompt(tab)[0] == "Biscuit would stay from 2 to 30"
}

test "a second finger that joins a scroll, or begins one with the first, changes nothing" {
  set_time_limit(2m)
  tab = open_tab("/")
  tab.resize(390, 900)
  reach(tab, :sketching)
  before = tab.screen()
  places = [(".track", 250.0, 200.0), (".handles", 45.0, 11.0), (".handles", 200.0, 33.0)]
  is_scrolling = each(false, true)
  for (first, x, y) in places {
    for second in places.filter(place => place.1 != x) {
      tab.finger_down(css(first), x, y)
      if is_scrolling { tab.finger_move(css(first), x, y - 60.0) }
      tab.finger_down(css(second.0), second.1, second.2, finger: 2)
      tab.cancel_touch()
      expect tab.screen() == before
    }
  }
}

const enters_rail = 11.0
const leaves_rail = 33.0

fn on_a_phone() -> BrowserTab {
  tab = open_puzzle("Meet them all")
  tab.resize(390, 660)
  tab
}

fn under(tab: BrowserTab, minute: Int) -> F64 {
  tab.bounding_box(css(".handles")).width * F64(minute) / 36.0
}

fn sketch_8_to_15(tab: BrowserTab) {
  for (rail, from, to) in [(leaves_rail, 9, 15), (enters_rail, 3, 8)] {
    tab.finger_down(css(".handles"), under(tab, from), rail)
    tab.finger_move(css(".handles"), under(tab, to), rail)
    tab.finger_up()
  }

  expect prompt(tab)[0] == "Ember would stay from 8 to 15"
}

fn swipe_up(tab: BrowserTab, minute: Int) {
  tab.finger_down(css(".handles"), under(tab, minute), leaves_rail)
  tab.finger_move(css(".handles"), under(tab, minute), leaves_rail - 120.0)
  tab.finger_up()
}

test "a swipe up from a rail leaves no sketch, or the one that there was" {
  tab = on_a_phone()
  top = tab.bounding_box(css(".board")).y
  swipe_up(tab, 20)
  expect tab.bounding_box(css(".board")).y < top
  expect prompt(tab)[0] == "Drag across the chart to send in Ember"
  sketch_8_to_15(tab)
  swipe_up(tab, 12)
  expect prompt(tab)[0] == "Ember would stay from 8 to 15"
  expect (tab.value("Enters"), tab.value("Leaves")) == ("8", "15")
  tab.click("Send in")
  wait_for_painter()
  expect tab.is_visible("Gold star!")
}

test "a tap, a sideways drag and the keys set the sketch, even after a scroll" {
  tab = on_a_phone()
  sketch_8_to_15(tab)
  if each(false, true) { swipe_up(tab, 12) }

  tab.finger_down(css(".handles"), under(tab, 12), leaves_rail)
  tab.finger_up()
  expect prompt(tab)[0] == "Ember would stay from 8 to 12"
  tab.finger_down(css(".handles"), under(tab, 12), leaves_rail)
  tab.finger_move(css(".handles"), under(tab, 20), leaves_rail)
  expect prompt(tab)[0] == "Ember would stay from 8 to 20"
  tab.finger_up()
  swipe_up(tab, 30)
  tab.press_in("Leaves", "right")
  expect prompt(tab)[0] == "Ember would stay from 8 to 21" and bars(tab).size == 4
}

test "a finger only sketches, and an interrupted touch puts the last sketch back" {
  tab = open_game("Play against Dot")
  tab.finger_down(css(".pad"), 4.5, 0.5)
  tab.finger_move(css(".pad"), 11.5, 0.5)
  tab.finger_up()
  expect bars(tab) == []
  tab.finger_down(css(".pad"), 20.5, 0.5)
  tab.cancel_touch()
  tab.click("Send in")
  expect bars(tab) == ["Apple, 4 to 12, unpainted"]
}

test "a scroll doesn't rewind a repainting that has run on under the finger" {
  tab = open_tab("/")
  tab.resize(390, 660)
  reach(tab, :repainting)
  first = tab.value("Minute in the ring")
  tab.finger_down(css(".track"), 190.0, 200.0)
  wait(300ms)
  later = tab.value("Minute in the ring")
  tab.finger_move(css(".track"), 190.0, 100.0)
  tab.finger_up()
  expect later != first and tab.value("Minute in the ring") == later
}
