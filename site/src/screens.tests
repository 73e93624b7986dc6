// Each of the page's screens and the way to it, for the tests that try a gesture on many.
import test_tabs { BrowserTab, wait }
import ./steps {
  open_pots, paint, send, to_puzzles, wait_for_repainting_to_start, wait_for_ringmaster,
}

pub type Screen =
  | programme
  | unsketched
  | sketching
  | painting
  | two_players
  | last_horse
  | repainting
  | resting
  | rules
  | question
  | puzzle_list
  | puzzle_sketching
  | puzzle_last_horse
  | puzzle_over

// Loads the page afresh, and plays up to this screen.
pub fn reach(tab: BrowserTab, screen: Screen) {
  tab.reload()
  match screen {
    :programme => {}
    :unsketched => send_dot_a_horse(tab)
    :sketching => {
      send_dot_a_horse(tab)
      tab.type("Leaves", "12")
    }
    :painting => {
      tab.click("Play against The Great Trotter")
      wait_for_ringmaster()
    }
    :two_players => {
      tab.click("Two players, one screen")
      send(tab, 2, 9)
    }
    :last_horse => {
      tab.click("Play against The Great Trotter")
      open_pots(tab, 6)
      wait_for_ringmaster()
    }
    :repainting => {
      send_dot_a_horse(tab, then: ["End parade"])
      wait_for_repainting_to_start()
    }
    :resting => send_dot_a_horse(tab, then: ["End parade", "With hindsight"])
    :rules => send_dot_a_horse(tab, then: ["How to play"])
    :question => send_dot_a_horse(tab, then: ["New game"])
    :puzzle_list => tab.click(to_puzzles)
    :puzzle_sketching => click_each(tab, [to_puzzles, "Over the wall", "Suggest"])
    :puzzle_last_horse => {
      click_each(tab, [to_puzzles, "Two pots"])
      paint(tab, "Leopard")
    }
    :puzzle_over => {
      click_each(tab, [to_puzzles, "Two pots"])
      paint(tab, "Hearts")
    }
  }

  // The test's own first press mustn't be taken for the second half of a double click.
  wait(600ms)
}

fn send_dot_a_horse(tab: BrowserTab, then: [Str] = []) {
  tab.click("Play against Dot")
  send(tab, 2, 9)
  click_each(tab, then)
}

fn click_each(tab: BrowserTab, labels: [Str]) {
  for label in labels { tab.click(label) }
}
