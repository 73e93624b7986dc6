// No move can be taken back, so one gesture must do one thing. These tests find each screen's
// buttons and fields for themselves, so they also cover any that are added later.
import test_tabs { BrowserTab, css, open_tab, wait }
import ./steps {
  bars, open_game, open_pots, paint, paint_topmost, prompt, send, to_puzzles, wait_for_either_role,
  wait_for_repainting_to_start, wait_for_ringmaster,
}

with test_tabs

type Screen =
  | programme
  | unsketched
  | sketching
  | painting
  | two_players
  | last_horse
  | repainting
  | resting
  | rules
  | question
  | puzzle_list
  | puzzle_sketching
  | puzzle_last_horse
  | puzzle_over

// The pots are all alike, and so are the rows and the puzzles, so the last of each stands for the
// rest.
const controls = "button:enabled:not(.pot, .puzzle), input, .pad, .lens, .pot:last-of-type, :is(.offer, .puzzle):last-child"

// Loads the page afresh, and plays up to this screen.
fn reach(tab: BrowserTab, screen: Screen) {
  tab.reload()
  match screen {
    :programme => {}
    :unsketched => send_dot_a_horse(tab)
    :sketching => {
      send_dot_a_horse(tab)
      tab.type("Leaves", "12")
    }
    :painting => {
      tab.click("Play against The Great Trotter")
      wait_for_ringmaster()
    }
    :two_players => {
      tab.click("Two players, one screen")
      send(tab, 2, 9)
    }
    :last_horse => {
      tab.click("Play against The Great Trotter")
      open_pots(tab, 6)
      wait_for_ringmaster()
    }
    :repainting => {
      send_dot_a_horse(tab, then: ["End parade"])
      wait_for_repainting_to_start()
    }
    :resting => send_dot_a_horse(tab, then: ["End parade", "With hindsight"])
    :rules => send_dot_a_horse(tab, then: ["How to play"])
    :question => send_dot_a_horse(tab, then: ["New game"])
    :puzzle_list => tab.click(to_puzzles)
    :puzzle_sketching => click_each(tab, [to_puzzles, "Over the wall", "Suggest"])
    :puzzle_last_horse => {
      click_each(tab, [to_puzzles, "Two pots"])
      paint(tab, "Leopard")
    }
    :puzzle_over => {
      click_each(tab, [to_puzzles, "Two pots"])
      paint(tab, "Hearts")
    }
  }

  // The test's own first press mustn't be taken for the second half of a double click.
  wait(600ms)
}

fn send_dot_a_horse(tab: BrowserTab, then: [Str] = []) {
  tab.click("Play against Dot")
  send(tab, 2, 9)
  click_each(tab, then)
}

fn click_each(tab: BrowserTab, labels: [Str]) {
  for label in labels { tab.click(label) }
}

// The horses, and which painting is on show.
fn progress(tab: BrowserTab) -> List<Text> { bars(tab) + tab.texts(css("[aria-pressed=true]")) }

test "a double click on any control does no more than a click" {
  set_time_limit(4m)
  screen = Screen.all[each(0..Screen.all.size)]
  tab = open_tab("/")
  reach(tab, screen)
  frame = if screen is :rules | :question { "dialog" } else { ".page" }
  corner = tab.bounding_box(css(frame))
  for box in tab.bounding_boxes(css("{frame} :is({controls})")) {
    (x, y) = (box.x + box.width / 2.0 - corner.x, box.y + box.height / 2.0 - corner.y)
    reach(tab, screen)
    tab.point_at(css(frame), x, y)
    tab.pointer_down()
    tab.pointer_up()
    after_one_click = progress(tab)

    reach(tab, screen)
    tab.point_at(css(frame), x, y)
    tab.double_click(css(frame))
    expect progress(tab) == after_one_click
  }
}

test "a finger that scrolls the page over the chart changes nothing" {
  screen = each(Screen.sketching, Screen.two_players, Screen.last_horse, Screen.repainting)
  tab = open_tab("/")
  tab.resize(390, 640)
  reach(tab, screen)
  before = tab.screen()
  tab.finger_down(css(".track"), 200.0, 120.0)
  tab.finger_move(css(".track"), 200.0, 20.0)
  tab.finger_up()
  expect tab.screen() == before
}

// The sketch's handles are 17 and 101 pixels along.
test "a scroll that begins anywhere on the chart or its sliders changes nothing" {
  set_time_limit(4m)
  screen = each(Screen.sketching, Screen.unsketched, Screen.repainting, Screen.resting)
  tab = open_tab("/")
  tab.resize(390, 660)
  reach(tab, screen)
  before = tab.screen()
  sliders = css(".handles, .scrubber")
  height = tab.bounding_box(sliders).height
  for (target, y) in [(css(".track"), 200.0), (sliders, height * 0.3), (sliders, height * 0.7)] {
    for x in [17.0, 50.0, 101.0, 190.0] {
      for (across, down) in [(0.0, -96.0), (0.0, 24.0), (40.0, -96.0), (90.0, -96.0)] {
        tab.finger_down(target, x, y)
        tab.finger_move(target, x + across, y + down)
        tab.finger_up()
        expect tab.screen() == before
      }
    }
  }
}

// Chromium does both for some swipes of very nearly 45 degrees, depending on how it rounds them.
test "a slider that goes on moving during a scroll is put back, until the finger lifts" {
  tab = open_tab("/")
  tab.resize(390, 660)
  reach(tab, :sketching)
  tab.finger_down(css(".handles"), 190.0, 33.0)
  tab.finger_move(css(".handles"), 190.0, -60.0)
  tab.type("Leaves", "30")
  tab.finger_up()
  expect prompt(tab)[0] == "Biscuit would stay from 2 to 12" and tab.value("Leaves") == "12"
  tab.type("Leaves", "30")
  expect prompt(tab)[0] == "Biscuit would stay from 2 to 30"
}

test "a second finger that joins a scroll, or begins one with the first, changes nothing" {
  set_time_limit(2m)
  tab = open_tab("/")
  tab.resize(390, 900)
  reach(tab, :sketching)
  before = tab.screen()
  places = [(".track", 250.0, 200.0), (".handles", 45.0, 11.0), (".handles", 200.0, 33.0)]
  is_scrolling = each(false, true)
  for (first, x, y) in places {
    for second in places.filter(place => place.1 != x) {
      tab.finger_down(css(first), x, y)
      if is_scrolling { tab.finger_move(css(first), x, y - 60.0) }
      tab.finger_down(css(second.0), second.1, second.2, finger: 2)
      tab.cancel_touch()
      expect tab.screen() == before
    }
  }
}

test "a key that's held down on any control does no more than its first press did" {
  set_time_limit(2m)
  screen = each(Screen.sketching, Screen.painting, Screen.two_players, Screen.puzzle_sketching)
  key = each("enter", "space", "3")
  tab = open_tab("/")
  reach(tab, screen)
  for place in 0..=tab.count(css("button:enabled, input")) {
    reach(tab, screen)
    for _ in 0..place { tab.press("tab") }

    // By the time that the key repeats, the page has moved and it's the person's turn again.
    tab.key_down(key)
    wait_for_either_role()
    after_one_press = progress(tab)
    for _ in 0..3 { tab.key_repeat(key) }

    expect progress(tab) == after_one_press
    tab.key_up(key)
  }
}

test "a ringmaster's button does something just when it looks ready" {
  tab = open_game(each("Play against Dot", "Two players, one screen"))
  horses = each(0, 1, 3)
  for _ in 0..horses {
    send(tab, 0, 4)
    paint_topmost(tab)
  }

  has_a_horse_waiting = each(false, true)
  if has_a_horse_waiting {
    tab.click("Suggest")
    tab.click("Send in")
  }

  has_a_sketch = each(false, true)
  if has_a_sketch { tab.type("Leaves", "35") }

  place = each(1..=tab.count(css(".buttons > *")))
  button = css(".buttons > :nth-child({place})")
  if tab.is_disabled(button) { return }
  looks_ready = not (tab.attribute(button, "class") else "").contains("idle")
  before = prompt(tab)
  tab.click(button)
  expect (prompt(tab) != before) == looks_ready
}

// No claim stops show.stet from putting back an earlier game, so this looks for a way to do it.
test "no key or control takes back a painted horse" {
  set_time_limit(2m)
  screen = each(Screen.sketching, Screen.last_horse, Screen.puzzle_last_horse)
  tab = open_tab("/")
  reach(tab, screen)
  painted = bars(tab).filter(bar => not bar.ends_with("unpainted"))
  letters = "a b c d e f g h i j k l m n o p q r s t u v w x y z"
  for key in "{letters} ctrl+z backspace delete left escape".words() {
    tab.press(key)
    expect bars(tab).starts_with(painted)
  }

  for place in 0..=tab.count(css("button:enabled, input")) {
    reach(tab, screen)
    for _ in 0..place { tab.press("tab") }

    tab.press("enter")
    expect bars(tab).starts_with(painted)
  }
}
