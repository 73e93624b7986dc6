// One game: who plays each role, whose turn it is, and how it ends.
import random { Rng }
import ./players/painters { Painter }
import ./players/ringmasters { Ringmaster }
import ./rules/parade { Parade }
import ./rules/pattern { Pattern }
import ./rules/stay { Stay, show_minutes }

// A person who plays the ringmaster has a few more horses than a perfect schedule needs.
pub const full_stable = 40

// The page's players. A role that's none is played by a person.
pub data Cast { ringmaster: Ringmaster? = none, painter: Painter? = none }

pub fn Cast.horses(self) -> Int { @ringmaster?.horses else full_stable }

pub type Ending = all_patterns | stable_empty | ring_full | closed
pub type Turn = ringmaster | painter | over(Ending)

pub type Game { pub readonly cast: Cast, pub readonly parade: Parade, is_closed: Bool }

pub fn Game.new(cast: Cast) -> Game { Game { cast, parade: Parade(), is_closed: false } }

pub fn Game.turn(self) -> Turn {
  // A game never ends with a horse unpainted.
  claim (result == :painter) == (@parade.waiting is not none)

  if @parade.waiting is not none { return :painter }
  if @parade.patterns_used() == Pattern.all.size { return :over(:all_patterns) }
  if @parade.horses.size >= @cast.horses() { return :over(:stable_empty) }
  if not has_room(@parade) { return :over(:ring_full) }
  if @is_closed { :over(:closed) } else { :ringmaster }
}

fn has_room(parade: Parade) -> Bool {
  for minute in 0..show_minutes {
    if parade.has_room_for(Stay { enters: minute, leaves: minute + 1 }) { return true }
  }

  false
}

pub fn Game.is_over(self) -> Bool { @turn() is :over(_) }

pub fn Game.person_may_send(self) -> Bool { @turn() == :ringmaster and @cast.ringmaster is none }

pub fn Game.person_may_paint(self) -> Bool { @turn() == :painter and @cast.painter is none }

pub fn Game.page_may_move(self) -> Bool {
  not (@is_over() or @person_may_send() or @person_may_paint())
}

// Whether `later` still has all of `earlier`'s horses, each with its stay and its pattern.
spec fn keeps_horses(earlier: Game, later: Game) -> Bool {
  earlier.parade.horses.size <= later.parade.horses.size
    and every i, horse in earlier.parade.horses { later.parade.horses[i] == horse }
}

pub fn Game.send(edit self, stay: Stay) -> Bool {
  claim keeps_horses(old self, self)
  claim if result { old @person_may_send() and @parade.waiting == some(stay) }

  @person_may_send() and @parade.send(stay)
}

pub fn Game.paint(edit self, pattern: Pattern) -> Bool {
  claim keeps_horses(old self, self)
  claim if result {
    old @person_may_paint() and @parade.horses.last()?.pattern == some(pattern)
  }

  @person_may_paint() and @parade.paint(pattern)
}

// A person who plays the ringmaster may end the parade early, once it has a horse.
pub fn Game.may_close(self) -> Bool { @person_may_send() and not @parade.horses.is_empty() }

pub fn Game.close(edit self) {
  claim keeps_horses(old self, self)

  if @may_close() { @is_closed = true }
}

// Makes the page's move, if it's the page's turn.
pub fn Game.play_page(edit self, edit rng: Rng) {
  claim keeps_horses(old self, self)

  if @turn() == :ringmaster and @cast.ringmaster is some(ringmaster) {
    stay = ringmaster.choose(@parade, edit rng) else panic("the ringmaster has no horse to send")
    if not @parade.send(stay) { panic("the ringmaster chose a stay that isn't allowed") }
  } else if @cast.painter is some(painter) and painter.choose(@parade, edit rng) is some(pattern) {
    _ = @parade.paint(pattern)
  }
}
