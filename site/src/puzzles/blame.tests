import test_tabs { BrowserTab, css, wait }
import ../rules/helpers
import ../rules/pattern { Pattern }
import ../steps { bars, open_puzzle, paint, prompt, send, tally }
import ./play { attempt, play }

fn marked(tab: BrowserTab) -> List<Text> { tab.texts(css(".bar.marked")) }

test "the finale names and marks the horse that lost, and shows a stay that wins" with test_tabs {
  tab = open_puzzle("Meet them all")
  send(tab, 9, 16)
  expect bars(tab)[4] == "Ember, 9 to 16, Leopard"
  expect prompt(tab) == [
    "Puzzle failed. You forced 3 patterns.",
    "With hindsight 3 are enough. No fewer will do, since Apple, Biscuit and Clover meet in minute 5.",
    "No coat had to change.",
    "The win slipped away with Ember. A stay from 8 to 15 would have kept it, but not 9 to 16.",
  ]
  wait(20s)
  expect marked(tab) == ["Ember"] and tab.texts(css(".better")) == ["8 to 15"]
  tab.click("Try again")
  expect bars(tab).size == 4 and tab.count(css(".marked, .better")) == 0
  send(tab, 8, 15)
  expect prompt(tab)[3] == "Enter once the ring has room, and stay until you've met every pattern."
  expect tab.count(css(".marked, .better")) == 0
}

test "the first horse is blamed, whether the rest are sent or given up" with test_tabs {
  tab = open_puzzle("Over the wall")
  send(tab, 20, 24)
  expect bars(tab)[3] == "Domino, 20 to 24, Stars" and tab.count(css(".marked, .better")) == 0
  send(tab, 30, 32)
  if each(true, false) { send(tab, 33, 35) } else { tab.click("End parade") }
  expect prompt(tab)[0].starts_with("Puzzle failed.")
  expect prompt(tab)[3].starts_with("The win slipped away with Domino. ")
    and marked(tab) == ["Domino"]
}

test "a later horse is blamed if the first was right" with test_tabs {
  tab = open_puzzle("Over the wall")
  for (enters, leaves) in [(14, 20), (30, 34), (0, 2)] { send(tab, enters, leaves) }

  expect prompt(tab)[3].starts_with("The win slipped away with Ember. ")
    and marked(tab) == ["Ember"]
}

test "a wrong coat is blamed, whether it fails at once or a horse later" with test_tabs {
  tab = open_puzzle("Two pots")
  paint(tab, "Dapple")
  expect bars(tab)[4] == "Ember, 10 to 15, unpainted"
  tab.click("Hearts")
  expect prompt(tab)[0] == "Puzzle failed. You used 4 patterns."
  expect prompt(tab)[3]
    == "The win slipped away with Domino. Leopard would have kept it, but not Dapple."
  expect marked(tab) == ["Domino"] and tab.count(css(".better.row-leopard .coat-leopard")) == 1
  wait(20s)
  expect marked(tab) == ["Domino"] and tab.texts(css(".pot.advised .name")) == ["Leopard"]
  tab.click("Try again")
  paint(tab, "Hearts")
  expect bars(tab).size == 4 and tally(tab) == ["4 of 5", "4", "3"]
  expect prompt(tab)[3]
    == "The win slipped away with Domino. Leopard would have kept it, but not Hearts."
}

test "giving up a puzzle that could be won blames no horse" with test_tabs {
  tab = open_puzzle("Over the wall")
  if each(true, false) { send(tab, 14, 20) }
  tab.click("End parade")
  expect prompt(tab)[0] == "Puzzle failed. You forced 3 patterns."
  expect prompt(tab)[3] == "You gave up while it could still have been won."
  expect tab.count(css(".marked, .better")) == 0
}

type Number = Int where 0 <= it < 12

// For each turn, a move of the player's own. They follow Suggest where that's none or is refused.
type Whim = (Stay, Pattern)?

test "the blame falls on the last turn on which Suggest had a move, and its advice wins" (
  number: Number,
  whims: (Whim, Whim, Whim),
) {
  set_time_limit(2m)
  var game = attempt(number), last_hope = copy game
  for whim in [whims.0, whims.1, whims.2] {
    if game.is_over() { break }
    suggested = game.suggest()
    if suggested is not none { last_hope = copy game }
    play(edit game, own_move(game, whim) else suggested else any_move(game))
  }

  expect game.is_over() and (first_blunder(game) is none) == game.is_solved()
  blunder = first_blunder(game) else return
  expect blunder.number == last_hope.parade.horses.size
  play(edit last_hope, blunder.better)
  while last_hope.suggest() is some(suggested) { play(edit last_hope, suggested) }

  expect last_hope.is_solved()
}

fn own_move(game: Game, whim: Whim) -> Move? {
  (stay, pattern) = try whim
  match game.parade.waiting {
    some(sent) => if game.parade.clashes(sent, pattern) { none } else { Move.paint(pattern) }
    none => if game.parade.has_room_for(stay) { Move.send(stay) } else { none }
  }
}

fn any_move(game: Game) -> Move {
  whims = List.filled_by(36, i => (helpers.stay(i, i + 1), Pattern.all[i % 7]))
  whims.filter_map(whim => own_move(game, whim))[0]
}
