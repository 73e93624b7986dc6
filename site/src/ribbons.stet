// The ribbons that a person can win against each of the page's players.
import json { Json }
import ./game { Cast, Game }

pub table Ribbon | label: Str {
  gold           | "Gold"
  silver         | "Silver"
  bronze         | "Bronze"
}

Ribbon is Json

pub type Goal = force(patterns: Int) | keep_to(patterns: Int) | last(horses: Int)

// There are no ribbons unless it's one person against the page.
pub fn goal(cast: Cast, ribbon: Ribbon) -> Goal? {
  steps_down = Int(ribbon)
  match (cast.ringmaster, cast.painter) {
    (none, some(_)) => Goal.force(7 - steps_down)
    (some(:carefree), none) => Goal.keep_to(3 + steps_down)
    (some(:sly), none) => Goal.keep_to(4 + steps_down)
    (some(:grand), none) => Goal.last(36 - 8 * steps_down)
    else => none
  }
}

pub table Goal.label(self) -> Text {
  :force(patterns)   => "Force {patterns}"
  :keep_to(patterns) => "Keep to {patterns}"
  :last(horses)      => "{horses} horses"
}

fn Goal.is_met(self, game: Game) -> Bool {
  match self {
    :force(patterns) => game.parade.patterns_used() >= patterns
    :keep_to(patterns) => game.parade.patterns_used() <= patterns
    :last(horses) => game.parade.horses.size >= horses
  }
}

// The ribbon that the game would win if it ended now.
pub fn standing(game: Game) -> Ribbon? {
  Ribbon.all.first_where(ribbon => goal(game.cast, ribbon) is some(aim) and aim.is_met(game))
}

// The best ribbon won against each opponent. It is saved, so renaming a player loses its ribbon.
pub data Shelf { best: Map<Text, Ribbon> = Map() }

Shelf is Json

fn opponent(cast: Cast) -> Text { cast.ringmaster?.name else cast.painter?.name else "" }

pub fn Shelf.against(self, cast: Cast) -> Ribbon? { @best.get(opponent(cast)) }

pub fn Shelf.add(edit self, cast: Cast, won: Ribbon) {
  claim @against(cast) is some(kept) and Int(kept) <= Int(won)

  // A ribbon is never lost, or swapped for a worse one.
  claim every name, before in old @best {
    @best.get(name) is some(after) and Int(after) <= Int(before)
  }

  if @against(cast) is some(held) and Int(held) <= Int(won) { return }
  @best[opponent(cast)] = won
}
