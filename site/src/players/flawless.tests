import ../rules/helpers { parade_of, stay }
import ../rules/stay as stays { Minute }

// The ring is full in minute 7, which walls Dapple off from the rest of the show.
fn walled(more: [(Minute, Minute, Pattern)]) -> Position {
  parade = parade_of([(2, 8, Pattern.dapple), (5, 11, :leopard), (7, 16, :stars)] + more)
  Position(parade, parade.horses.size)
}

test "a painter takes the only pattern that wins, though two above it fit" {
  expect best_pattern(walled([]), stay(20, 24), 4, 3) == :stars
}

test "a painter who can't win holds out" {
  expect winning_pattern(walled([]), stay(14, 20), 4, 3) is none
  expect best_pattern(walled([]), stay(14, 20), 4, 3) == :leopard
}

test "a ringmaster who can win at once does, even with horses to spare" {
  expect best_stay(walled([(14, 20, :dapple)]), 4, each(1, 2, 3)) == stay(10, 15)
}

test "a ringmaster who can't win sends a horse that could be painted wrongly" {
  position = walled([(20, 24, :stars)])
  expect winning_stay(position, 4, 2) is none
  sent = best_stay(position, 4, 2) else panic("there's room")
  expect [Pattern.dapple, :leopard, :stars].any(worn => {
    not position.met_by(sent).has(worn) and position.after(sent, worn).can_force(4, 1)
  })
}

test "a full ring leaves no stay to send" {
  parade = parade_of([(0, 36, :dapple), (0, 36, :leopard), (0, 36, :stars)])
  expect best_stay(Position(parade, 3), 4, 3) is none
}
