// Who plays each role in a game.
import ./players/painters { Painter }
import ./players/ringmasters { Ringmaster }
import ./puzzles/puzzle { Puzzle }

// A person who plays the ringmaster has a few more horses than a perfect schedule needs.
pub const full_stable = 40

// The page's players. A role that's none is played by a person, except that a puzzle has an
// opponent of its own.
pub data Cast { ringmaster: Ringmaster? = none, painter: Painter? = none, puzzle: Puzzle? = none }
  where puzzle is none or (ringmaster is none and painter is none)

pub fn Cast.horses(self) -> Int { @puzzle?.horses() else @ringmaster?.horses else full_stable }

pub fn Cast.person_sends(self) -> Bool {
  claim result
    == if @puzzle is some(puzzle) { puzzle.given.waiting is none } else { @ringmaster is none }

  @ringmaster is none and @puzzle?.role() != some(:painter)
}

pub fn Cast.person_paints(self) -> Bool {
  claim result
    == if @puzzle is some(puzzle) { puzzle.given.waiting is not none } else { @painter is none }

  @painter is none and @puzzle?.role() != some(:ringmaster)
}

const puzzle_opponent = "The Automaton"

// The name of the page's player in this role, if it has one.
pub fn Cast.ringmaster_label(self) -> Str? {
  if @person_sends() { none } else { @ringmaster?.label else puzzle_opponent }
}

pub fn Cast.painter_label(self) -> Str? {
  if @person_paints() { none } else { @painter?.label else puzzle_opponent }
}
