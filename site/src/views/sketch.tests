import test_tabs { BrowserTab, css, open_tab, wait }
import ../steps { bars, open_game, paint_topmost, prompt, send, tally, wait_for_painter }

with test_tabs

// Presses in one minute and drags to another, without letting go.
fn hold(tab: BrowserTab, from: F64, to: F64) {
  tab.point_at(css(".pad"), from, 0.5)
  tab.pointer_down()
  tab.point_at(css(".pad"), to, 0.5)
}

fn drag(tab: BrowserTab, from: F64, to: F64) {
  hold(tab, from, to)
  tab.pointer_up()
  wait_for_painter()
}

test "a drag either way sends a horse for every minute that it touches" {
  tab = open_game("Play against Dot")
  drag(tab, 2.8, 6.2)
  drag(tab, 9.5, 6.5)
  drag(tab, 33.5, 36.5)
  drag(tab, 0.5, 0.5)
  expect bars(tab) == [
    "Apple, 2 to 7, Dapple",
    "Biscuit, 6 to 10, Leopard",
    "Clover, 33 to 36, Dapple",
    "Domino, 0 to 1, Dapple",
  ]
  expect tally(tab) == ["4 of 40", "2"]
}

test "a sketch says what it would meet, and marks those horses" {
  tab = open_game("Play against Dot")
  send(tab, 0, 4)
  send(tab, 3, 8)
  hold(tab, 4.5, 9.5)
  expect prompt(tab) == ["Clover would stay from 4 to 10", "Meets Leopard."]
  expect tab.texts(css(".bar.marked")) == ["Biscuit"]
  tab.point_at(css(".pad"), 3.5, 0.5)
  expect prompt(tab)[1] == "Meets Dapple and Leopard. That forces a new pattern!"
}

test "a fourth horse isn't let into the ring" {
  tab = open_game("Play against Dot")
  send(tab, 0, 6)
  send(tab, 2, 9)
  send(tab, 4, 12)
  expect (tab.count(css(".crowd.full")), tab.count(css(".crowd .taken"))) == (2, 21)
  drag(tab, 7.5, 5.5)
  tab.click("Send in")
  expect prompt(tab)[1] == "The ring already holds three in minute 5. Keep out of the red."
  expect tally(tab) == ["3 of 40", "3"]
  send(tab, 6, 8)
  expect bars(tab)[3] == "Domino, 6 to 8, Dapple"
}

test "Escape, or letting go far from the chart, sends nothing" {
  tab = open_game("Play against Dot")
  hold(tab, 2.5, 8.5)
  tab.press("escape")
  tab.point_at(css(".pad"), 9.5, 0.5)
  tab.pointer_up()
  expect prompt(tab)[0] == "Drag across the chart to send in Apple"
  hold(tab, 2.5, 8.5)
  tab.point_at(css(".pad"), 8.5, -0.5)
  tab.pointer_up()
  expect bars(tab) == [] and prompt(tab)[0] == "Apple would stay from 2 to 9"
}

test "a second finger doesn't disturb the first one's sketch" {
  tab = open_game("Play against Dot")
  tab.finger_down(css(".pad"), 4.5, 0.5)
  tab.finger_move(css(".pad"), 11.5, 0.5)
  tab.finger_down(css(".pad"), 25.5, 0.5, finger: 2)
  tab.finger_up(finger: 2)
  tab.finger_up()
  expect prompt(tab)[0] == "Apple would stay from 4 to 12"
}

test "a horse that's drawn before the last is painted is kept as a sketch" {
  tab = open_game("Play against Dot")
  hold(tab, 1.5, 4.5)
  tab.pointer_up()
  drag(tab, 10.5, 12.5)
  expect bars(tab) == ["Apple, 1 to 5, Dapple"]
  expect prompt(tab)[0] == "Biscuit would stay from 10 to 13"
}

test "the keyboard can sketch and send, but not a stay of no time" {
  tab = open_game("Play against Dot")
  tab.press_in("Leaves", "right")
  tab.press("enter")
  wait_for_painter()
  send(tab, 5, 5)
  expect bars(tab) == ["Apple, 3 to 10, Dapple"]
}

test "a suggestion is only a sketch, and a new game doesn't inherit it" {
  tab = open_game("Play against Dot")
  tab.click("Suggest")
  expect tab.count(css(".sketch")) == 1 and bars(tab) == []
  tab.click("New game")
  tab.click("Play against Pip")
  expect tab.count(css(".sketch")) == 0
}

test "two people take turns, and a double click doesn't paint the horse that it sends" {
  tab = open_game("Two players, one screen")
  tab.point_at(css(".pad"), 5.5, 0.5)
  tab.double_click(css(".pad"))
  wait(5s)
  send(tab, 20, 25)
  expect bars(tab) == ["Apple, 5 to 6, unpainted"]
  tab.click("Moons")
  expect not tab.is_disabled("End parade")
  tab.click("Send in")
  expect tab.is_disabled("End parade")
  expect bars(tab) == ["Apple, 5 to 6, Moons", "Biscuit, 20 to 25, unpainted"]
}

test "Enter first shows the slider's stay, and only then sends it" {
  tab = open_game("Play against Dot")
  tab.press_in("Leaves", "enter")
  expect bars(tab) == [] and prompt(tab)[0] == "Apple would stay from 3 to 9"
  tab.press_in("Leaves", "enter")
  expect bars(tab) == ["Apple, 3 to 9, unpainted"]
}

test "Suggest waits for the ringmaster's turn, and finds the last room in the ring" {
  tab = open_game("Two players, one screen")
  for (enters, leaves) in [(0, 36), (0, 36), (0, 20), (21, 36)] {
    send(tab, enters, leaves)
    tab.click("Suggest")
    paint_topmost(tab)
    expect tab.count(css(".sketch")) == 0
  }

  tab.click("Suggest")
  tab.click("Send in")
  expect bars(tab)[4] == "Ember, 20 to 21, unpainted"
}

test "a double click on an opponent starts the game, and sends no horse" {
  tab = open_tab("/")
  tab.double_click("Play against Dot")
  expect prompt(tab)[0] == "Drag across the chart to send in Apple" and bars(tab) == []
}

test "a painter's double click on a row doesn't send the ringmaster's next horse" {
  tab = open_game("Two players, one screen")
  send(tab, 2, 9)
  tab.double_click(css(".offer.row-stars"))
  expect bars(tab) == ["Apple, 2 to 9, Stars"]
}

test "Enter that's held down on the slider sends only one horse" {
  tab = open_game("Play against Dot")
  tab.press_in("Leaves", "right")
  tab.key_down("enter")
  for _ in 0..20 {
    wait(100ms)
    tab.key_repeat("enter")
  }

  expect bars(tab) == ["Apple, 3 to 10, Dapple"]
}

test "End parade isn't offered until the page has painted the horse" {
  tab = open_game("Play against Dot")
  send(tab, 0, 4)
  tab.press_in("Leaves", "right")
  tab.press("enter")
  expect tab.is_disabled("End parade")
  wait_for_painter()
  tab.click("End parade")
  expect tally(tab) == ["2 of 40", "2", "2"]
}

test "the slider's handles are labeled, and each can be dragged from right under its minute" {
  tab = open_game("Play against Dot")
  tab.resize(each(1280, 360), 900)
  (enters, leaves) = each((0, 1), (12, 24), (35, 36))
  tab.type("Enters", "0")
  tab.type("Leaves", "{leaves}")
  tab.type("Enters", "{enters}")
  expect tab.texts(css(".handle-labels span")) == ["Enters", "Leaves"]
  rails = tab.bounding_box(css(".handles"))
  track = tab.bounding_box(css(".track"))
  expect rails.x == track.x and rails.width == track.width

  // A press that misses the middle of a handle would move it, or else would grab nothing.
  minute = track.width / 36.0
  labels = tab.bounding_boxes(css(".handle-labels span"))
  for (label, from, to) in [(labels[1], leaves, 36), (labels[0], enters, 7)] {
    before = prompt(tab)
    y = label.y + label.height / 2.0 - rails.y
    tab.point_at(css(".handles"), minute * F64(from), y)
    tab.pointer_down()
    expect prompt(tab) == before
    tab.point_at(css(".handles"), minute * F64(to), y)
    tab.pointer_up()
  }

  expect prompt(tab)[0] == "Apple would stay from 7 to 36"
}
