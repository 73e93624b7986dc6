// One game: who plays each role, whose turn it is, and how it ends.
import random { Rng }
import ./players/grand_proof {
  is_on_script, stays_on_script, the_script_forces_seven, the_script_has_room,
}
import ./players/grand_script { script }
import ./players/painters { Painter, thrifty_choices }
import ./players/ringmasters { Ringmaster }
import ./rules/parade { Horse, Parade }
import ./rules/pattern { Pattern }
import ./rules/stay { Stay, show_minutes }

// A person who plays the ringmaster has a few more horses than a perfect schedule needs.
pub const full_stable = 40

// The page's players. A role that's none is played by a person.
pub data Cast { ringmaster: Ringmaster? = none, painter: Painter? = none }

pub fn Cast.horses(self) -> Int { @ringmaster?.horses else full_stable }

pub type Ending = all_patterns | stable_empty | ring_full | closed
pub type Turn = ringmaster | painter | over(Ending)

pub type Game { pub readonly cast: Cast, pub readonly parade: Parade, is_closed: Bool }
  // No more horses are sent than the stable holds.
  claim @parade.horses.size + Int(@parade.waiting is not none) <= @cast.horses()
  // Only a person ends a parade early, and The Great Trotter's parade is always his plan's.
  claim not @is_closed or @cast.ringmaster is none
  claim if @cast.ringmaster == some(:grand) {
    is_on_script(@parade.horses)
      and (@parade.waiting is none
        or @parade.waiting == script(@parade.horses).get(@parade.horses.size))
  }
  // No move takes back a horse, or changes it or the players, and none is made once the game is
  // over.
  claim every method {
    keeps_horses(old self, self)
      and @cast == old @cast
      and (not old @is_over() or identical(self, old self))
  }

// Whether `later` still has all of `earlier`'s horses, each with its stay and its pattern. One that
// was waiting has the same stay, whether or not it has been painted since.
pub spec fn keeps_horses(earlier: Game, later: Game) -> Bool {
  painted = earlier.parade.horses.size
  next = if later.parade.horses.get(painted) is some(horse) {
    some(horse.stay)
  } else {
    later.parade.waiting
  }

  painted <= later.parade.horses.size
    and (earlier.parade.waiting is none or earlier.parade.waiting == next)
    and every i, horse in earlier.parade.horses { later.parade.horses[i] == horse }
}

pub fn Game.new(cast: Cast) -> Game {
  claim result.cast == cast and result.parade.horses.is_empty() and result.turn() == :ringmaster

  Game { cast, parade: Parade(), is_closed: false }
}

pub fn Game.turn(self) -> Turn {
  // A game never ends with a horse unpainted.
  claim (result == :painter) == (@parade.waiting is not none)

  // It goes on until there's a reason to end, and the reason that it gives is true.
  spec wears_all = every pattern: Pattern { @parade.is_worn(pattern) }
  spec is_last = @parade.horses.size == @cast.horses()
  spec is_full = every minute in 0..show_minutes { @parade.crowd(minute) == 3 }
  claim match result {
    :painter => true
    :ringmaster => not (wears_all or is_last or is_full or @is_closed)
    :over(:all_patterns) => wears_all
    :over(:stable_empty) => is_last
    :over(:ring_full) => is_full
    :over(:closed) => @is_closed
  }

  if @parade.waiting is not none { return :painter }
  if @parade.patterns_used() == Pattern.all.size { return :over(:all_patterns) }
  if @parade.horses.size >= @cast.horses() { return :over(:stable_empty) }
  if not has_room(@parade) { return :over(:ring_full) }
  if @is_closed { :over(:closed) } else { :ringmaster }
}

fn has_room(parade: Parade) -> Bool {
  for minute in 0..show_minutes {
    if parade.has_room_for(Stay { enters: minute, leaves: minute + 1 }) { return true }
  }

  false
}

pub fn Game.is_over(self) -> Bool { @turn() is :over(_) }

pub fn Game.person_may_send(self) -> Bool { @turn() == :ringmaster and @cast.ringmaster is none }

pub fn Game.person_may_paint(self) -> Bool { @turn() == :painter and @cast.painter is none }

pub fn Game.page_may_move(self) -> Bool {
  claim result == match @turn() {
    :ringmaster => @cast.ringmaster is not none
    :painter => @cast.painter is not none
    :over(_) => false
  }

  not (@is_over() or @person_may_send() or @person_may_paint())
}

// Whether a person has played a part in this game, and it isn't finished.
pub fn Game.has_work_to_lose(self) -> Bool {
  is_watched = @cast.ringmaster is not none and @cast.painter is not none
  not (is_watched or @is_over() or @parade.horses.is_empty())
}

// Whether all that happened between two games is that a horse was sent.
spec fn was_sent(earlier: Game, later: Game, stay: Stay) -> Bool {
  earlier.parade.waiting is none
    and later.parade.waiting == some(stay)
    and later.parade.horses == earlier.parade.horses
    and later.is_closed == earlier.is_closed
}

// Whether all that happened between two games is that the waiting horse was given this pattern.
spec fn was_painted(earlier: Game, later: Game, pattern: Pattern) -> Bool {
  earlier.parade.waiting is some(stay)
    and later.parade.waiting is none
    and later.parade.horses == earlier.parade.horses + [Horse { stay, pattern }]
    and later.is_closed == earlier.is_closed
}

pub fn Game.send(edit self, stay: Stay) -> Bool {
  spec fits = every minute in stay.enters..stay.leaves { old @parade.crowd(minute) < 3 }
  claim result == (old @turn() == :ringmaster and @cast.ringmaster is none and fits)
  claim if result { was_sent(old self, self, stay) } else { identical(self, old self) }

  @person_may_send() and @parade.send(stay)
}

pub fn Game.paint(edit self, pattern: Pattern) -> Bool {
  spec fits = old @parade.waiting is some(stay) and not old @parade.clashes(stay, pattern)
  claim result == (@cast.painter is none and fits)
  claim if result { was_painted(old self, self, pattern) } else { identical(self, old self) }

  proof painting_keeps_to_the_script(self)
  @person_may_paint() and @parade.paint(pattern)
}

// A person who plays the ringmaster may end the parade early, once it has a horse.
pub fn Game.may_close(self) -> Bool { @person_may_send() and not @parade.horses.is_empty() }

pub fn Game.close(edit self) {
  spec is_allowed =
    old @turn() == :ringmaster and old @cast.ringmaster is none and old @parade.horses.size > 0
  claim if is_allowed { @turn() == :over(:closed) } else { identical(self, old self) }
  claim identical(@parade, old @parade)

  if @may_close() { @is_closed = true }
}

// Makes the page's move, if it's the page's turn.
pub fn Game.play_page(edit self, edit rng: Rng) {
  claim if not old @page_may_move() { identical(self, old self) }
  claim if old @page_may_move() and old @turn() == :ringmaster {
    @parade.waiting is some(sent) and was_sent(old self, self, sent)
  }

  claim if old @page_may_move() and old @parade.waiting is some(sent) {
    @parade.horses.last() is some(horse)
      and was_painted(old self, self, horse.pattern)
      and thrifty_choices(old @parade, sent).has(horse.pattern)
  }

  claim never panics except ["deep recursion"]
  claim terminates

  proof trotter_always_has_a_horse(self)
  proof painting_keeps_to_the_script(self)
  if @turn() == :ringmaster and @cast.ringmaster is some(ringmaster) {
    stay = ringmaster.choose(@parade, edit rng) else panic("the ringmaster has no horse to send")
    if not @parade.send(stay) { panic("the ringmaster chose a stay that isn't allowed") }
  } else if @cast.painter is some(painter) and painter.choose(@parade, edit rng) is some(pattern) {
    if not @parade.paint(pattern) { panic("the painter chose a pattern that isn't allowed") }
  }
}

// Whoever paints, a game against The Great Trotter can end only with all seven patterns.
pub proof fn trotter_always_gets_seven(game: Game) {
  require game.cast.ringmaster == some(:grand)
  claim game.parade.horses.size <= 36
  claim if game.is_over() { game.parade.patterns_used() == 7 }

  trotter_always_has_a_horse(game)
}

proof fn trotter_always_has_a_horse(game: Game) {
  spec parade = game.parade
  claim if game.cast.ringmaster == some(:grand)
      and parade.waiting is none
      and parade.patterns_used() < 7 {
    script(parade.horses).get(parade.horses.size) is some(next)
      and every minute in next.enters..next.leaves { parade.crowd(minute) < 3 }
  }

  if game.cast.ringmaster != some(:grand) or parade.waiting is not none { return }
  if script(parade.horses).get(parade.horses.size) is some(next) {
    the_script_has_room(parade, next)
  } else {
    the_script_forces_seven(parade)
  }
}

proof fn painting_keeps_to_the_script(game: Game) {
  claim if game.cast.ringmaster == some(:grand) and game.parade.waiting is some(stay) {
    every pattern: Pattern { is_on_script(game.parade.horses + [Horse { stay, pattern }]) }
  }

  if game.cast.ringmaster == some(:grand) and game.parade.waiting is some(stay) {
    prove every pattern: Pattern {
      is_on_script(game.parade.horses + [Horse { stay, pattern }])
    } by {
      stays_on_script(game.parade.horses, Horse { stay, pattern })
    }
  }
}
