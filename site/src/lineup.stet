// The horses as the page shows them, with their names.
import ./cast { full_stable }
import ./game { Game }
import ./rules/closest { changes }
import ./rules/hindsight { hindsight_painting, hindsight_uses_the_fewest, is_proper }
import ./rules/parade { Parade }
import ./rules/pattern { Pattern, variety }
import ./rules/stay { Stay, show_minutes }

const names: List<Text> = [
  "Apple", "Biscuit", "Clover", "Domino", "Ember", "Fable", "Ginger", "Hazel", "Indigo", "Juniper",
  "Kipper", "Lark", "Maple", "Nutmeg", "Olive", "Pepper", "Quince", "Rhubarb", "Sorrel", "Toffee",
  "Una", "Velvet", "Willow", "Xanthe", "Yarrow", "Zephyr", "Acorn", "Bramble", "Comet", "Dumpling",
  "Echo", "Fig", "Gumdrop", "Honey", "Ivy", "Jubilee", "Kestrel", "Lupin", "Mango", "Noodle",
]

expect names.size == full_stable and Set.of(names).size == full_stable

pub fn name_of(number: Int) -> Text { names[number] }

// The names go through the alphabet twice, so the second time around their initials get a 2.
pub fn initial_of(number: Int) -> Text {
  letter = names[number].first_bytes(1)
  if number < 26 { letter } else { "{letter}2" }
}

expect Set.of(names + List.filled_by(full_stable, initial_of)).size == 2 * full_stable

// A horse with no coat is waiting to be painted. After a game, `former` is the coat that it had, if
// hindsight gives it another.
pub data Performer { key number: Int, stay: Stay, coat: Pattern?, former: Pattern? = none }

pub fn Performer.name(self) -> Text { name_of(@number) }

// Its bar has a peak on top once hindsight has given it a coat other than the painter's.
pub fn Performer.has_peak(self) -> Bool { @former is not none and @coat is not none }

pub fn as_painted(parade: Parade) -> List<Performer> {
  claim result.size == parade.horses.size + Int(parade.waiting is not none)
  claim every number, horse in parade.horses {
    result[number] == Performer { number, stay: horse.stay, coat: horse.pattern }
  }

  claim if parade.waiting is some(sent) {
    result.last() == some(Performer { number: parade.horses.size, stay: sent, coat: none })
  }

  var lineup = List<Performer>()
  for number, horse in parade.horses {
    lineup.push(Performer { number, stay: horse.stay, coat: horse.pattern })
  }

  if parade.waiting is some(stay) {
    lineup.push(Performer { number: lineup.size, stay, coat: none })
  }

  lineup
}

// The parade with hindsight. A horse whose coat changes has only been washed if it enters after the
// minute `until`. The others wear their coats throughout.
pub fn repainted(parade: Parade, until: Int = show_minutes) -> List<Performer> {
  claim result.size == parade.horses.size
  claim every i, shown in result {
    (before, after) = (parade.horses[i].pattern, hindsight_painting(parade)[i])
    shown.number == i
      and shown.stay == parade.horses[i].stay
      and shown.former == (if before == after { none } else { some(before) })
      and shown.coat
        == if before == after or shown.stay.enters <= until { some(after) } else { none }
  }

  coats = hindsight_painting(parade)
  List.filled_by(parade.horses.size, number => {
    horse = parade.horses[number]
    if coats[number] == horse.pattern {
      return Performer { number, stay: horse.stay, coat: horse.pattern }
    }

    coat = if horse.stay.enters <= until { some(coats[number]) } else { none }
    Performer { number, stay: horse.stay, coat, former: horse.pattern }
  })
}

// The horses that are on show. Hindsight has reached the minute `until`, if it has begun.
pub fn on_show(game: Game, until: Int?) -> List<Performer> {
  // During play, nothing but the painter's own coats is shown.
  claim if not game.is_over() or until is none { result == as_painted(game.parade) }
  claim if game.is_over() and until is some(reached) {
    result == repainted(game.parade, until: reached)
  }

  if game.is_over() and until is some(minute) { return repainted(game.parade, until: minute) }
  as_painted(game.parade)
}

// The horses that are in the ring at this minute, with the one that entered first in the lead.
pub fn in_ring(lineup: [Performer], minute: Int) -> List<Performer> {
  claim is_permutation(
    result,
    lineup.filter(horse => horse.stay.enters <= minute < horse.stay.leaves),
  )
  claim every i in 1..result.size { result[i - 1].stay.enters <= result[i].stay.enters }

  lineup.filter(horse => horse.stay.includes(minute)).sorted_by(horse => horse.stay.enters)
}

// The minute that best shows off the newest horse: the first at which it has the most company.
pub fn spotlight(lineup: [Performer]) -> Int {
  claim 0 <= result < show_minutes
  claim if lineup.last() is some(horse) { horse.stay.includes(result) }

  newest = lineup.last() else return 0
  var best: Int = newest.stay.enters
  for minute in newest.stay.enters..newest.stay.leaves {
    if in_ring(lineup, minute).size > in_ring(lineup, best).size { best = minute }
  }

  best
}

// Whatever is on show, even halfway through the repainting, no two horses in the ring look alike.
pub proof fn no_twins_are_shown(game: Game, until: Int?, minute: Int) {
  spec shown = on_show(game, until)
  claim every a in shown {
    every b in shown {
      a.number == b.number
        or not (a.stay.includes(minute) and b.stay.includes(minute))
        or a.coat is none
        or a.coat != b.coat
    }
  }
}

// Nor does the ring ever show more than three.
pub proof fn no_crowd_is_shown(game: Game, until: Int?, minute: Int) {
  claim in_ring(on_show(game, until), minute).size == game.parade.crowd(minute) <= 3
}

// When the repainting is over every horse has a coat, and no proper painting has fewer patterns.
pub proof fn the_fewest_are_shown(game: Game, rival: [Pattern]) {
  require game.is_over(), is_proper(game.parade.horses, rival)

  spec shown = on_show(game, show_minutes)
  claim every horse in shown { horse.coat is not none }
  claim Pattern.all.count(pattern => shown.any(horse => horse.coat == some(pattern)))
    <= variety(rival)

  hindsight_uses_the_fewest(game.parade, rival)
}

// A horse that ends up in the painter's coat is shown just as it was painted, all through the
// repainting. So it's never washed, and has no outline. Any other has one, in its old row.
pub proof fn only_changes_are_washed(parade: Parade, until: Int, number: Int) {
  require 0 <= number < parade.horses.size

  spec painted = as_painted(parade)[number]
  spec shown = repainted(parade, until: until)[number]
  claim if repainted(parade)[number].coat == painted.coat {
    shown == painted
  } else {
    shown.former == painted.coat
  }
}

// Whatever is on show, a horse has a peak just while it wears a coat other than the one that the
// painter gave it. So none has during play, or as painted.
pub proof fn only_new_coats_have_peaks(game: Game, until: Int?, number: Int) {
  require 0 <= number < on_show(game, until).size

  spec shown = on_show(game, until)[number]
  claim shown.has_peak()
    == (shown.coat is some(coat) and coat != game.parade.horses[number].pattern)
  claim if not game.is_over() or until is none { not shown.has_peak() }
}

// The finale's count is the number of horses whose coats differ between the two paintings on show.
pub proof fn the_count_is_of_what_differs(game: Game, before: [Performer], after: [Performer]) {
  require game.is_over(), before == on_show(game, none), after == on_show(game, show_minutes)
  claim changes(game.parade.horses, hindsight_painting(game.parade))
    == range_list(0, after.size).count(i => after[i].coat != before[i].coat)

  // It's also the number that have peaks.
  claim changes(game.parade.horses, hindsight_painting(game.parade))
    == range_list(0, after.size).count(i => after[i].has_peak())
}
