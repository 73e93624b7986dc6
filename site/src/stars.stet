// The stars that a person wins by solving puzzles.
import json { Json }
import ./game { Game }
import ./puzzles/puzzle { Puzzle }

pub table Star | label: Str {
  gold         | "Gold"
  silver       | "Silver"
}

Star is Json

// The star that solving the puzzle would win.
pub fn star_at_stake(game: Game) -> Star {
  if game.is_helped { :silver } else { :gold }
}

// The star that the game has won.
pub fn star_won(game: Game) -> Star? {
  claim (result == some(:gold)) == (game.is_solved() and not game.is_helped)
  claim (result == some(:silver)) == (game.is_solved() and game.is_helped)

  if game.is_solved() { star_at_stake(game) } else { none }
}

// The best star won for each puzzle. It's saved apart from the ribbons, so neither can harm the
// other.
pub type StarChart { best: Map<Text, Star> = Map() }
  // A star is never lost, or swapped for a worse one.
  claim every method {
    every id, before in old @best { @best.get(id) is some(after) and Int(after) <= Int(before) }
  }

pub StarChart is Json

pub fn StarChart.new() -> StarChart { StarChart {} }

pub fn StarChart.star_for(self, puzzle: Puzzle) -> Star? { @best.get(puzzle.id) }

pub fn StarChart.add(edit self, puzzle: Puzzle, won: Star) {
  // It keeps the better of the two stars, and touches no other puzzle's.
  claim @star_for(puzzle) == some(if old @star_for(puzzle) == some(:gold) { :gold } else { won })
  claim every id: Text { id == puzzle.id or @best.get(id) == old @best.get(id) }

  if @star_for(puzzle) != :gold { @best[puzzle.id] = won }
}
