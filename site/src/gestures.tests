// No move can be taken back, so one gesture must do one thing. These tests find each screen's
// buttons and fields for themselves, so they also cover any that are added later.
import test_tabs { BrowserTab, css, open_tab }
import ./screens { Screen, reach }
import ./steps {
  bars, open_game, paint_topmost, painting_on_show, prompt, send, wait_for_either_role,
}

with test_tabs

// The pots are all alike, and so are the rows and the puzzles, so the last of each stands for the
// rest.
const controls = "button:enabled:not(.pot, .puzzle), input, .pad, .lens, .pot:last-of-type, :is(.offer, .puzzle):last-child"

// The horses, and which painting is on show.
fn progress(tab: BrowserTab) -> List<Text> { bars(tab) + painting_on_show(tab) }

test "a double click on any control does no more than a click" {
  set_time_limit(4m)
  screen = Screen.all[each(0..Screen.all.size)]
  tab = open_tab("/")
  reach(tab, screen)
  frame = if screen is :rules | :question { "dialog" } else { ".page" }
  corner = tab.bounding_box(css(frame))
  for box in tab.bounding_boxes(css("{frame} :is({controls})")) {
    (x, y) = (box.x + box.width / 2.0 - corner.x, box.y + box.height / 2.0 - corner.y)
    reach(tab, screen)
    tab.point_at(css(frame), x, y)
    tab.pointer_down()
    tab.pointer_up()
    after_one_click = progress(tab)

    reach(tab, screen)
    tab.point_at(css(frame), x, y)
    tab.double_click(css(frame))
    expect progress(tab) == after_one_click
  }
}

test "a key that's held down on any control does no more than its first press did" {
  set_time_limit(2m)
  screen = each(Screen.sketching, Screen.painting, Screen.two_players, Screen.puzzle_sketching)
  key = each("enter", "space", "3")
  tab = open_tab("/")
  reach(tab, screen)
  for place in 0..=tab.count(css("button:enabled, input")) {
    reach(tab, screen)
    for _ in 0..place { tab.press("tab") }

    // By the time that the key repeats, the page has moved and it's the person's turn again.
    tab.key_down(key)
    wait_for_either_role()
    after_one_press = progress(tab)
    for _ in 0..3 { tab.key_repeat(key) }

    expect progress(tab) == after_one_press
    tab.key_up(key)
  }
}

test "a ringmaster's button does something just when it looks ready" {
  tab = open_game(each("Play against Dot", "Two players, one screen"))
  horses = each(0, 1, 3)
  for _ in 0..horses {
    send(tab, 0, 4)
    paint_topmost(tab)
  }

  has_a_horse_waiting = each(false, true)
  if has_a_horse_waiting {
    tab.click("Suggest")
    tab.click("Send in")
  }

  has_a_sketch = each(false, true)
  if has_a_sketch { tab.type("Leaves", "35") }

  place = each(1..=tab.count(css(".buttons > *")))
  button = css(".buttons > :nth-child({place})")
  if tab.is_disabled(button) { return }
  looks_ready = not (tab.attribute(button, "class") else "").contains("idle")
  before = prompt(tab)
  tab.click(button)
  expect (prompt(tab) != before) == looks_ready
}

// No claim stops show.stet from putting back an earlier game, so this looks for a way to do it.
test "no key or control takes back a painted horse" {
  set_time_limit(2m)
  screen = each(Screen.sketching, Screen.last_horse, Screen.puzzle_last_horse)
  tab = open_tab("/")
  reach(tab, screen)
  painted = bars(tab).filter(bar => not bar.ends_with("unpainted"))
  letters = "a b c d e f g h i j k l m n o p q r s t u v w x y z"
  for key in "{letters} ctrl+z backspace delete left escape".words() {
    tab.press(key)
    expect bars(tab).starts_with(painted)
  }

  for place in 0..=tab.count(css("button:enabled, input")) {
    reach(tab, screen)
    for _ in 0..place { tab.press("tab") }

    tab.press("enter")
    expect bars(tab).starts_with(painted)
  }
}
