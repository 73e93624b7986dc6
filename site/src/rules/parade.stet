// The rules of play. Only `send` and `paint` can change a Parade, and both have to keep its claims.
import ./pattern { Pattern, variety }
import ./stay { Stay, show_minutes }

pub const ring_capacity = 3

pub data Horse { stay: Stay, pattern: Pattern }

pub type Parade {
  // The painted horses, in the order in which they were sent.
  pub readonly horses: List<Horse>,
  // The horse that has been sent and has yet to be painted.
  pub readonly waiting: Stay?,
}
  // Horses that overlap never share a pattern.
  claim every i, a in @horses {
    every j, b in @horses { i == j or not a.stay.meets(b.stay) or a.pattern != b.pattern }
  }
  // The ring never holds more than three, counting the horse that's waiting for its coat.
  claim every minute in 0..show_minutes { headcount(@horses, @waiting, minute) <= ring_capacity }
  // The painter is never left without a move.
  claim @waiting is none or has_spare_pattern(@horses)
  // A painted horse keeps its place, its stay and its pattern.
  claim every method { @horses.starts_with(old @horses) }

fn headcount(horses: [Horse], waiting: Stay?, minute: Int) -> Int {
  unpainted = if waiting is some(stay) and stay.includes(minute) { 1 } else { 0 }
  horses.count(horse => horse.stay.includes(minute)) + unpainted
}

fn has_spare_pattern(horses: [Horse]) -> Bool {
  Pattern.all.any(pattern => horses.all(horse => horse.pattern != pattern))
}

pub fn Parade.new() -> Parade { Parade { horses: [], waiting: none } }

// How many horses are in the ring during this minute.
pub fn Parade.crowd(self, minute: Int) -> Int { headcount(@horses, @waiting, minute) }

pub fn Parade.painting(self) -> List<Pattern> { @horses.map(horse => horse.pattern) }

pub fn Parade.patterns_used(self) -> Int {
  claim result == Pattern.all.count(pattern => any horse in @horses { horse.pattern == pattern })

  variety(@painting())
}

pub fn Parade.is_worn(self, pattern: Pattern) -> Bool {
  @horses.any(horse => horse.pattern == pattern)
}

pub fn Parade.has_room_for(self, stay: Stay) -> Bool {
  for minute in stay.enters..stay.leaves {
    if @crowd(minute) >= ring_capacity { return false }
  }

  true
}

// Whether a horse with this stay would meet one that wears this pattern.
pub fn Parade.clashes(self, stay: Stay, pattern: Pattern) -> Bool {
  claim result == any minute in stay.enters..stay.leaves {
    any horse in @horses { horse.stay.includes(minute) and horse.pattern == pattern }
  }

  @horses.any(horse => horse.pattern == pattern and horse.stay.meets(stay))
}

// Whether a horse with this stay would meet every pattern that's worn so far.
pub fn Parade.forces_new_pattern(self, stay: Stay) -> Bool {
  claim result == every horse in @horses { @clashes(stay, horse.pattern) }

  Pattern.all.all(pattern => @clashes(stay, pattern) or not @is_worn(pattern))
}

// The ringmaster's move. Returns false if it isn't allowed.
pub fn Parade.send(edit self, stay: Stay) -> Bool {
  spec fits = every minute in stay.enters..stay.leaves { old @crowd(minute) < 3 }
  claim result == (old @waiting is none and has_spare_pattern(old @horses) and fits)
  claim @waiting == if result { some(stay) } else { old @waiting }
  claim @horses == old @horses

  if @waiting is not none or not has_spare_pattern(@horses) { return false }
  if not @has_room_for(stay) { return false }
  @waiting = stay
  true
}

// The painter's move. Returns false if it isn't allowed.
pub fn Parade.paint(edit self, pattern: Pattern) -> Bool {
  claim result == (old @waiting is some(sent) and not old @clashes(sent, pattern))
  claim result or identical(self, old self)

  // The horses that were already painted stay just as they were.
  claim if result and old @waiting is some(sent) {
    @horses == old @horses + [Horse { stay: sent, pattern }] and @waiting is none
  }

  stay = @waiting else return false
  if @clashes(stay, pattern) { return false }
  @horses.push(Horse { stay, pattern })
  @waiting = none
  true
}

// Whenever the audience looks, it can tell the horses in the ring apart.
pub proof fn no_twins_in_the_ring(parade: Parade, minute: Int, a: Int, b: Int) {
  require 0 <= a < b < parade.horses.size
  require parade.horses[a].stay.includes(minute), parade.horses[b].stay.includes(minute)
  claim parade.horses[a].pattern != parade.horses[b].pattern
}

// Whichever four horses are picked, they aren't all in the ring at once.
pub proof fn never_four_in_the_ring(parade: Parade, minute: Int, a: Int, b: Int, c: Int, d: Int) {
  require 0 <= a < b < c < d < parade.horses.size
  claim any i in [a, b, c, d] { not parade.horses[i].stay.includes(minute) }

  // Each of the four would add one to the crowd.
  prove parade.crowd(minute) >= [a, b, c, d].count(i => parade.horses[i].stay.includes(minute)) by {
    is_counted(parade.horses, minute, 0, a, b)
    is_counted(parade.horses, minute, b, b, c)
    is_counted(parade.horses, minute, c, c, d)
    is_counted(parade.horses, minute, d, d, parade.horses.size)
  }
}

// A horse that's in the ring adds one to the count, between any two positions around it.
proof fn is_counted(horses: [Horse], minute: Int, from: Int, at: Int, to: Int) {
  require 0 <= from <= at < to <= horses.size
  claim if horses[at].stay.includes(minute) {
    headcount(horses[..from], none, minute) < headcount(horses[..to], none, minute)
  }
}

pub proof fn the_painter_always_has_a_move(parade: Parade) {
  claim if parade.waiting is some(stay) {
    any pattern: Pattern { not parade.clashes(stay, pattern) }
  }
}
