import ../players/solver { Position }

const ringmasters: List<Puzzle> = puzzles.filter(puzzle => puzzle.role() == :ringmaster)
const painters: List<Puzzle> = puzzles.filter(puzzle => puzzle.role() == :painter)

fn start_of(puzzle: Puzzle) -> Position { Position(puzzle.given, puzzle.given.horses.size) }

fn fitting(puzzle: Puzzle) -> List<Pattern> {
  Pattern.all.filter(pattern => {
    puzzle.given.waiting is some(stay) and not puzzle.given.clashes(stay, pattern)
  })
}

fn winners(puzzle: Puzzle) -> List<Pattern> {
  stay = puzzle.given.waiting else panic("no horse is waiting")
  fitting(puzzle).filter(pattern => {
    not start_of(puzzle).after(stay, pattern).can_force(puzzle.target, puzzle.left - 1)
  })
}

test "there are six for each role, with every goal from 4 to 7 to force" {
  expect puzzles == ringmasters + painters
  expect ringmasters.map(puzzle => (puzzle.goal(), puzzle.left)) == [
    ("Force 4", 1), ("Force 5", 2), ("Force 6", 2), ("Force 4", 3), ("Force 6", 3), ("Force 7", 3),
  ]
  expect painters.map(puzzle => (puzzle.goal(), puzzle.left)) == [
    ("Keep to 3", 2), ("Keep to 3", 2), ("Keep to 5", 2), ("Keep to 3", 3), ("Keep to 4", 3),
    ("Keep to 5", 3),
  ]
  expect Set.of(puzzles.map(puzzle => puzzle.title)).size == 12
}

test "the names that stars are saved under don't change" {
  expect puzzles.map(puzzle => puzzle.id).join(" ")
    == "meet bridge carry lure room seven wall reach sides neighbor ahead master"
}

test "a ringmaster's goal can be forced with the horses allowed, and not with fewer" {
  set_time_limit(2m)
  puzzle = ringmasters[each(0..6)]
  expect start_of(puzzle).can_force(puzzle.target, puzzle.left)
  expect not start_of(puzzle).can_force(puzzle.target, puzzle.left - 1)
}

test "a painter's first horse fits two worn patterns or more, and just one of all seven wins" {
  puzzle = painters[each(0..6)]
  expect fitting(puzzle).count(pattern => puzzle.given.is_worn(pattern)) >= 2
  expect winners(puzzle).size == 1 and puzzle.given.is_worn(winners(puzzle)[0])
}

test "the topmost pot that fits wins only one painter's puzzle" {
  expect painters.count(puzzle => fitting(puzzle)[0] == winners(puzzle)[0]) == 1
}

test "each puzzle leads to the next, and the last to none" {
  for i in 0..11 { expect next_puzzle(puzzles[i]) == puzzles[i + 1] }

  expect next_puzzle(puzzles[11]) is none
}
