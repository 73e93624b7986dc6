// The ribbons that a person can win against each of the page's players.
import json { Json }
import ./cast { Cast }
import ./game { Game }

pub table Ribbon | label: Str {
  gold           | "Gold"
  silver         | "Silver"
  bronze         | "Bronze"
}

Ribbon is Json

pub type Goal = force(patterns: Int) | keep_to(patterns: Int) | last(horses: Int)

// There are no ribbons unless it's one person against one of the page's characters.
pub fn goal(cast: Cast, ribbon: Ribbon) -> Goal? {
  steps_down = Int(ribbon)
  match (cast.ringmaster, cast.painter) {
    (:person, :character(_)) => Goal.force(7 - steps_down)
    (:character(:carefree), :person) => Goal.keep_to(3 + steps_down)
    (:character(:sly), :person) => Goal.keep_to(4 + steps_down)
    (:character(:grand), :person) => Goal.last(36 - 8 * steps_down)
    else => none
  }
}

pub table Goal.label(self) -> Text {
  :force(patterns)   => "Force {patterns}"
  :keep_to(patterns) => "Keep to {patterns}"
  :last(horses)      => "{horses} horses"
}

fn Goal.is_met(self, game: Game) -> Bool {
  match self {
    :force(patterns) => game.parade.patterns_used() >= patterns
    :keep_to(patterns) => game.parade.patterns_used() <= patterns
    :last(horses) => game.parade.horses.size >= horses
  }
}

// The ribbon that the game would win if it ended now.
pub fn standing(game: Game) -> Ribbon? {
  spec patterns = game.parade.patterns_used()
  spec horses = game.parade.horses.size
  claim result == match (game.cast.ringmaster, game.cast.painter) {
    (:person, :character(_)) => best_of(patterns == 7, patterns == 6, patterns == 5)
    (:character(:carefree), :person) => best_of(patterns <= 3, patterns == 4, patterns == 5)
    (:character(:sly), :person) => best_of(patterns <= 4, patterns == 5, patterns == 6)
    (:character(:grand), :person) => best_of(horses == 36, horses >= 28, horses >= 20)
    else => none
  }

  Ribbon.all.first_where(ribbon => goal(game.cast, ribbon) is some(aim) and aim.is_met(game))
}

// The ribbon that the game has won.
pub fn prize(game: Game) -> Ribbon? {
  claim result == if game.is_over() { standing(game) } else { none }
  claim game.cast.puzzle is none or result is none

  if not game.is_over() { return none }
  standing(game)
}

spec fn best_of(is_gold: Bool, is_silver: Bool, is_bronze: Bool) -> Ribbon? {
  if is_gold { return :gold }
  if is_silver { return :silver }
  if is_bronze { :bronze } else { none }
}

// The best ribbon won against each opponent. It is saved, so renaming a player loses its ribbon.
pub type Shelf { best: Map<Text, Ribbon> = Map() }
  // A ribbon is never lost, or swapped for a worse one.
  claim every method {
    every name, before in old @best { @best.get(name) is some(after) and Int(after) <= Int(before) }
  }

pub Shelf is Json

pub fn Shelf.new() -> Shelf { Shelf {} }

// The name that a ribbon against this cast's character is saved under.
fn opponent(cast: Cast) -> Text {
  match (cast.ringmaster, cast.painter) {
    (:character(ringmaster), _) => ringmaster.name
    (_, :character(painter)) => painter.name
    else => ""
  }
}

pub fn Shelf.against(self, cast: Cast) -> Ribbon? { @best.get(opponent(cast)) }

pub fn Shelf.add(edit self, cast: Cast, won: Ribbon) {
  // It keeps the better of the two ribbons, and touches no other opponent's.
  spec held = old @against(cast)
  claim @against(cast)
    == best_of(won == :gold or held == some(:gold), won == :silver or held == some(:silver), true)
  claim every name: Text {
    name == opponent(cast) or @best.get(name) == old @best.get(name)
  }

  @keep_better(opponent(cast), won)
}

// Keeps the better ribbon against each opponent, from either shelf.
pub fn Shelf.take_in(edit self, other: Shelf) {
  claim every name: Text {
    held = [old @best.get(name), other.best.get(name)]
    @best.get(name)
      == best_of(held.has(some(:gold)), held.has(some(:silver)), held.has(some(:bronze)))
  }

  for name, ribbon in other.best { @keep_better(name, ribbon) }
}

// Ribbons are numbered from the best down.
fn Shelf.keep_better(edit self, name: Str, ribbon: Ribbon) {
  if @best.get(name) is some(kept) and Int(kept) <= Int(ribbon) { return }
  @best[name] = ribbon
}

// No two opponents share a place on the shelf.
pub proof fn opponents_are_told_apart(a: Cast, b: Cast) {
  require goal(a, :gold) is not none, goal(b, :gold) is not none
  claim (opponent(a) == opponent(b)) == (a == b)
}
