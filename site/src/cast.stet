// Who plays each role in a game.
import ./players/painters { Painter }
import ./players/ringmasters { Ringmaster }
import ./puzzles/puzzle { Puzzle }

// A person who plays the ringmaster has a few more horses than a perfect schedule needs.
pub const full_stable = 40

// Who has a role: a person, one of the page's characters, or The Automaton, who plays only puzzles.
pub type Player<T> = person | character(T) | automaton

pub data Cast {
  ringmaster: Player<Ringmaster> = :person,
  painter: Player<Painter> = :person,
  puzzle: Puzzle? = none,
}
  // A puzzle sets a person against The Automaton. The person paints if it begins with a horse
  // waiting.
  where match puzzle {
    none => ringmaster != :automaton and painter != :automaton
    some(posed) => if posed.given.waiting is none {
      ringmaster == :person and painter == :automaton
    } else {
      ringmaster == :automaton and painter == :person
    }
  }

pub fn Cast.for_puzzle(puzzle: Puzzle) -> Cast {
  claim result.puzzle == some(puzzle)
  claim never panics

  match puzzle.role() {
    :ringmaster => Cast { painter: :automaton, puzzle }
    :painter => Cast { ringmaster: :automaton, puzzle }
  }
}

// The most horses that the game can have.
pub fn Cast.horses(self) -> Int {
  if @puzzle is some(puzzle) { return puzzle.horses() }
  if @ringmaster is :character(ringmaster) { ringmaster.horses } else { full_stable }
}

pub trait Character { stage_name(self) -> Str }

Ringmaster is Character {
  fn stage_name(self) -> Str { @label }
}

Painter is Character {
  fn stage_name(self) -> Str { @label }
}

// What the page calls this player. A person has no name.
pub fn Player.label<T: Character>(self) -> Str? {
  match self {
    :person => none
    :character(character) => character.stage_name()
    :automaton => "The Automaton"
  }
}
