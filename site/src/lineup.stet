// The horses as the page shows them, with their names.
import ./game { full_stable }
import ./rules/hindsight { repaint }
import ./rules/parade { Parade }
import ./rules/pattern { Pattern }
import ./rules/stay { Stay, show_minutes }

const names: List<Text> = [
  "Apple", "Biscuit", "Clover", "Domino", "Ember", "Fable", "Ginger", "Hazel", "Indigo", "Juniper",
  "Kipper", "Lark", "Maple", "Nutmeg", "Olive", "Pepper", "Quince", "Rhubarb", "Sorrel", "Toffee",
  "Una", "Velvet", "Willow", "Xanthe", "Yarrow", "Zephyr", "Acorn", "Bramble", "Comet", "Dumpling",
  "Echo", "Fig", "Gumdrop", "Honey", "Ivy", "Jubilee", "Kestrel", "Lupin", "Mango", "Noodle",
]

expect names.size == full_stable

pub fn name_of(number: Int) -> Text { names[number] }

// A horse with no coat is waiting to be painted. After a game, `former` is the coat that it had.
pub data Performer { key number: Int, stay: Stay, coat: Pattern?, former: Pattern? = none }

pub fn Performer.name(self) -> Text { name_of(@number) }

pub fn as_painted(parade: Parade) -> List<Performer> {
  var lineup = List<Performer>()
  for number, horse in parade.horses {
    lineup.push(Performer { number, stay: horse.stay, coat: horse.pattern })
  }

  if parade.waiting is some(stay) {
    lineup.push(Performer { number: lineup.size, stay, coat: none })
  }

  lineup
}

// The parade with hindsight. Horses that enter after the minute `until` have only been washed.
pub fn repainted(parade: Parade, until: Int = show_minutes) -> List<Performer> {
  coats = repaint(parade)
  List.filled_by(parade.horses.size, number => {
    horse = parade.horses[number]
    coat = if horse.stay.enters <= until { some(coats[number]) } else { none }
    Performer { number, stay: horse.stay, coat, former: horse.pattern }
  })
}

// The horses that are in the ring at this minute, with the one that entered first in the lead.
pub fn in_ring(lineup: [Performer], minute: Int) -> List<Performer> {
  lineup.filter(horse => horse.stay.includes(minute)).sorted_by(horse => horse.stay.enters)
}

// The minute that best shows off the newest horse: the first at which it has the most company.
pub fn spotlight(lineup: [Performer]) -> Int {
  newest = lineup.last() else return 0
  var best: Int = newest.stay.enters
  for minute in newest.stay.enters..newest.stay.leaves {
    if in_ring(lineup, minute).size > in_ring(lineup, best).size { best = minute }
  }

  best
}
