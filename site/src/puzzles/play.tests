// Puzzles played to the end, through a Game's own moves.
import random
import ../cast { Cast }
import ../game { Game }
import ../rules/helpers { stay }
import ./book { puzzles }
import ./puzzle { Move }

pub fn attempt(number: Int) -> Game { Game(Cast.for_puzzle(puzzles[number])) }

// Makes the player's move, and lets the opponent answer.
pub fn play(edit game: Game, move: Move, seed: u64 = 1) {
  expect match move {
    :send(next) => game.send(next)
    :paint(pattern) => game.paint(pattern)
  }

  var rng = random.new(seed)
  game.play_page(edit rng)
}

test "following the suggestions solves every puzzle" {
  set_time_limit(2m)
  var game = attempt(each(0..12))
  while not game.is_over() {
    expect not game.is_solved()
    suggested = game.suggest() else panic("no move wins")
    play(edit game, suggested)
  }

  expect game.is_solved() and game.is_helped
}

test "a puzzle ends as soon as the target is reached, with horses to spare" {
  var game = attempt(9)
  play(edit game, :paint(:moons))
  expect game.turn() == :over(:target_reached) and not game.is_solved()
  expect game.parade.horses.size == 6 and game.suggest() is none and not game.is_helped
}

test "the player can't move for the opponent, or ask for help on its turn" {
  var game = attempt(3)
  expect game.send(stay(14, 20)) and not game.paint(:dapple)
  expect game.suggest() is none and not game.is_helped

  game = attempt(6)
  expect game.paint(:leopard) and not game.send(stay(30, 33)) and not game.may_close()
}

test "the opponent answers the same moves the same way, whatever the dice say" (seed: u64) {
  for (number, move) in [(3, Move.send(stay(30, 34))), (6, :paint(:leopard))] {
    var first = attempt(number), second = attempt(number)
    play(edit first, move)
    play(edit second, move, seed: seed)
    expect first == second
  }
}

test "there's work to lose from the player's first move until the end" {
  var game = attempt(3)
  _ = game.suggest()
  expect not game.has_work_to_lose()
  expect game.send(stay(14, 20)) and game.has_work_to_lose()

  game = attempt(6)
  expect not game.has_work_to_lose()
  play(edit game, :paint(:dapple))
  expect game.has_work_to_lose()
  play(edit game, :paint(:hearts))
  expect not game.has_work_to_lose()
}
