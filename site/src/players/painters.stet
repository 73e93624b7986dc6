// The painters that the page can play.
import random { Rng }
import ../rules/parade { Horse, Parade }
import ../rules/pattern { Pattern }
import ../rules/stay { Stay }
import ./survey { Survey }

pub table Painter | label: Str     | habit: Str {
  whimsical       | "Pip"          | "Dips into any open pot on a whim."
  hasty           | "Dot"          | "Always takes the topmost pattern that fits."
  careful         | "Master Umber" | "Thinks about what you might send next."
}

// The patterns that a thrifty painter would consider. Those that are already in the parade cost
// nothing, so a new one comes up only when the horse meets them all.
pub fn thrifty_choices(parade: Parade, stay: Stay) -> List<Pattern> {
  claim every pattern in result { not parade.clashes(stay, pattern) }
  claim result.is_empty() == every pattern: Pattern { parade.clashes(stay, pattern) }
  claim every chosen in result {
    parade.is_worn(chosen)
      or every pattern: Pattern { parade.clashes(stay, pattern) or not parade.is_worn(pattern) }
  }

  free = Pattern.all.filter(pattern => not parade.clashes(stay, pattern))
  worn = free.filter(pattern => parade.is_worn(pattern))
  if worn.is_empty() and free.first() is some(unopened) { [unopened] } else { worn }
}

// Returns none if no horse is waiting.
pub fn Painter.choose(self, parade: Parade, edit rng: Rng) -> Pattern? {
  claim (result is none) == (parade.waiting is none)
  claim if result is some(pattern) and parade.waiting is some(sent) {
    thrifty_choices(parade, sent).has(pattern)
  }

  claim never panics

  stay = try parade.waiting
  choices = thrifty_choices(parade, stay)
  match self {
    :hasty => choices.first()
    :whimsical => rng.choice(choices)
    :careful => {
      survey = Survey(parade.horses)
      choices.min_by(pattern => survey.after(Horse { stay, pattern }).threat())
    }
  }
}
