// What the page says about a game.
import ./game { Ending, Game }
import ./lineup { as_painted, in_ring, name_of }
import ./puzzles/blame { Blunder }
import ./rules/closest { changes }
import ./rules/hindsight { fullest, hindsight_painting }
import ./rules/parade { Parade, ring_capacity }
import ./rules/pattern { Pattern, variety }
import ./rules/stay { Stay }

// Joins words as in "Apple, Biscuit and Clover".
pub fn listed(words: [Text]) -> Text {
  if words.size < 2 { return words.join("") }
  "{words[..words.size - 1].join(", ")} and {words[words.size - 1]}"
}

// The name of the horse that's waiting, or else of the next one to be sent.
pub fn next_name(parade: Parade) -> Text { name_of(parade.horses.size) }

// Says which patterns a stay meets, and whether that leaves the painter any that's already open.
pub fn company(parade: Parade, stay: Stay) -> Text {
  met = Pattern.all.filter(pattern => parade.clashes(stay, pattern))
  if met.is_empty() { return "Meets no other horse." }
  meets = "Meets {listed(met.map(pattern => "{pattern.label}"))}."
  if parade.forces_new_pattern(stay) { "{meets} That forces a new pattern!" } else { meets }
}

// Says where a stay would overfill the ring, if it would.
pub fn overcrowding(parade: Parade, stay: Stay) -> Text? {
  claim (result is none) == parade.has_room_for(stay)

  for minute in stay.enters..stay.leaves {
    if parade.crowd(minute) == ring_capacity {
      return "The ring already holds three in minute {minute}. Keep out of the red."
    }
  }

  none
}

// Says why the waiting horse can't have this pattern.
pub fn clash(parade: Parade, pattern: Pattern) -> Text? {
  claim (result is not none) == (parade.waiting is some(sent) and parade.clashes(sent, pattern))

  stay = try parade.waiting
  other = try parade.horses.find_where(horse => horse.pattern == pattern and horse.stay.meets(stay))
  "{next_name(parade)} meets {name_of(other)}, who already wears {pattern.label}."
}

table reason(ending: Ending) -> Str {
  :all_patterns              => "The paintbox is empty!"
  :stable_empty              => "That was the last horse."
  :ring_full                 => "The ring is full."
  :closed or :target_reached => "The parade is over."
}

pub fn outcome(game: Game, ending: Ending) -> Text {
  who = match (game.cast.ringmaster, game.cast.painter) {
    (:person, :person) => "The painter used"
    (:person, _) => "You forced"
    (_, painter) => "{painter.label() else "You"} used"
  }

  news = if game.is_solved() {
    "Puzzle solved!"
  } else if game.is_failed() {
    "Puzzle failed."
  } else {
    reason(ending)
  }

  "{news} {who} {game.parade.patterns_used().with_noun("pattern", "patterns")}."
}

// Says why a puzzle was failed. With no blunder, the player gave up.
pub fn failure(parade: Parade, blunder: Blunder?) -> Text {
  Blunder { number, better } = blunder else return "You gave up while it could still have been won."
  horse = parade.horses[number]
  instead = match better {
    :send(stay) => "A stay from {stay.enters} to {stay.leaves} would have kept it, but not {horse.stay.enters} to {horse.stay.leaves}."
    :paint(pattern) => "{pattern.label} would have kept it, but not {horse.pattern.label}."
  }

  "The win slipped away with {name_of(number)}. {instead}"
}

// Says how many patterns were really needed, and names the horses that show it.
pub fn hindsight(parade: Parade) -> Text {
  needed = variety(hindsight_painting(parade))
  if needed <= 1 { return "No two horses meet, so with hindsight 1 is enough." }
  minute = fullest(parade.horses).minute
  together = listed(in_ring(as_painted(parade), minute).map(horse => horse.name()))
  "With hindsight {needed} are enough. No fewer will do, since {together} meet in minute {minute}."
}

// Says how many of the painter's coats hindsight changes.
pub fn changed_coats(parade: Parade) -> Text {
  count = changes(parade.horses, hindsight_painting(parade))
  coats = if count == 0 { "No coat" } else { count.with_noun("coat", "coats") }
  "{coats} had to change."
}

expect listed([]) == "" and listed(["a"]) == "a" and listed(["a", "b", "c"]) == "a, b and c"
