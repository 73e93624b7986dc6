// The strip that keeps a puzzle's goal in view, however far the page is scrolled.
import ../puzzles/puzzle { Puzzle }
import ../show

pub view Goal(puzzle: Puzzle) {
  left = puzzle.horses() - show.game.parade.horses.size

  <div class="goal">
    <h2>{puzzle.title}</h2>
    <b>{puzzle.goal()}</b>
    <span>"{left.with_noun("horse", "horses")} left"</span>
  </div>
}
