// What the page's players say as a game goes on.
import ./game { Game }
import ./players/painters { Painter }
import ./players/ringmasters { Ringmaster }
import ./rules/parade { Parade }

type Mood = opening | idle | new_pattern | pleased | beaten

table ringmaster_line(ringmaster: Ringmaster, mood: Mood) -> Str {
  :carefree | :opening or :idle => "Here comes a lovely one!"
  :carefree | :new_pattern      => "Oh dear, is that one awkward?"
  :carefree | _                 => "What a splendid parade!"
  :sly      | :opening          => "Do make yourself comfortable."
  :sly      | :idle             => "Nothing to worry about."
  :sly      | :new_pattern      => "Paint that, darling."
  :sly      | :pleased          => "Such a lot of pots you've opened."
  :sly      | :beaten           => "Hmph. Beginner's luck."
  :grand    | :opening          => "You will use all seven. Everybody does."
  :grand    | :idle             => "All according to plan."
  :grand    | :new_pattern      => "Behold! Another pot, please."
  :grand    | _                 => "Seven, as promised."
}

table painter_line(painter: Painter, mood: Mood) -> Str {
  :whimsical | :opening     => "I like all the patterns!"
  :whimsical | :idle        => "Eeny, meeny, miny…"
  :whimsical | :new_pattern => "Ooh, a new pot!"
  :whimsical | :pleased     => "Is it over already?"
  :whimsical | :beaten      => "What a glorious mess!"
  :hasty     | :opening     => "Come on, I haven't got all day."
  :hasty     | :idle        => "First that fits. Next!"
  :hasty     | :new_pattern => "Bother. None of them fits."
  :hasty     | :pleased     => "Quick and tidy, see?"
  :hasty     | :beaten      => "That's a lot of brushes to wash."
  :careful   | :opening     => "Three pots should be plenty."
  :careful   | :idle        => "I see what you're up to."
  :careful   | :new_pattern => "Hm. I had hoped to avoid that."
  :careful   | :pleased     => "Economy is the soul of art."
  :careful   | :beaten      => "I take off my beret to you."
}

// A puzzle's opponent gives nothing away until the end.
fn automaton_line(game: Game) -> Text {
  if not game.is_over() { return "Tick, tock. I make no mistakes." }
  if game.is_solved() { "Whirr. Nor, it seems, do you." } else { "Click. Wind me up again?" }
}

pub fn from_ringmaster(game: Game) -> Text? {
  match game.cast.ringmaster {
    :person => none
    :character(ringmaster) => ringmaster_line(ringmaster, ringmaster_mood(game))
    :automaton => automaton_line(game)
  }
}

pub fn from_painter(game: Game) -> Text? {
  match game.cast.painter {
    :person => none
    :character(painter) => painter_line(painter, painter_mood(game))
    :automaton => automaton_line(game)
  }
}

fn ringmaster_mood(game: Game) -> Mood {
  parade = game.parade
  if game.is_over() {
    return if parade.patterns_used() > 4 { :pleased } else { :beaten }
  }

  if parade.horses.is_empty() { return :opening }
  is_forcing = parade.waiting is some(stay) and parade.forces_new_pattern(stay)
  if is_forcing { :new_pattern } else { :idle }
}

fn painter_mood(game: Game) -> Mood {
  parade = game.parade
  if game.is_over() {
    return if parade.patterns_used() > 4 { :beaten } else { :pleased }
  }

  if parade.horses.size <= 1 { return :opening }
  if has_just_opened_a_pot(parade) { :new_pattern } else { :idle }
}

fn has_just_opened_a_pot(parade: Parade) -> Bool {
  newest = parade.horses.last() else return false
  parade.horses.count(horse => horse.pattern == newest.pattern) == 1
}
