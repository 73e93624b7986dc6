// One game: whose turn it is, the moves that it takes, and how it ends.
import random { Rng }
import ./cast { Cast }
import ./players/grand_promise { painting_keeps_to_the_script, trotter_always_has_a_horse }
import ./players/grand_proof { is_on_script }
import ./players/grand_script { script }
import ./players/painters { thrifty_choices }
import ./players/solver { Position }
import ./puzzles/automaton { holds_out }
import ./puzzles/puzzle { Move }
import ./rules/parade { Horse, Parade }
import ./rules/pattern { Pattern }
import ./rules/stay { Stay, show_minutes }

pub type Ending = all_patterns | target_reached | stable_empty | ring_full | closed
pub type Turn = ringmaster | painter | over(Ending)

pub type Game {
  pub readonly cast: Cast,
  pub readonly parade: Parade,
  is_closed: Bool,
  // Whether a puzzle's player has asked for a suggestion.
  pub readonly is_helped: Bool,
}
  // No more horses are sent than the stable holds.
  claim @parade.horses.size + Int(@parade.waiting is not none) <= @cast.horses()
  // Only a person ends a parade early, and The Great Trotter's parade is always his plan's.
  claim not @is_closed or @cast.ringmaster == :person
  claim if @cast.ringmaster == :character(:grand) {
    is_on_script(@parade.horses)
      and (@parade.waiting is none
        or @parade.waiting == script(@parade.horses).get(@parade.horses.size))
  }
  // A puzzle keeps its given horses, and no horse is sent once its target has been reached.
  claim if @cast.puzzle is some(puzzle) {
    carries_on(puzzle.given, @parade)
      and (@parade.waiting is none or @parade.patterns_used() < puzzle.target)
  }
  // A suggestion is never forgotten.
  claim every method { @is_helped or not old @is_helped }
  // No move takes back a horse, or changes it or the players, and none is made once the game is
  // over.
  claim every method {
    keeps_horses(old self, self)
      and @cast == old @cast
      and (not old @is_over() or identical(self, old self))
  }

// Whether `later` still has all of `earlier`'s horses, each with its stay and its pattern. One that
// was waiting has the same stay, whether or not it has been painted since.
pub spec fn keeps_horses(earlier: Game, later: Game) -> Bool {
  carries_on(earlier.parade, later.parade)
}

spec fn carries_on(earlier: Parade, later: Parade) -> Bool {
  painted = earlier.horses.size
  next = if later.horses.get(painted) is some(horse) { some(horse.stay) } else { later.waiting }

  painted <= later.horses.size
    and (earlier.waiting is none or earlier.waiting == next)
    and every i, horse in earlier.horses { later.horses[i] == horse }
}

pub fn Game.new(cast: Cast) -> Game {
  claim result.cast == cast and not result.is_helped
  claim match cast.puzzle {
    some(puzzle) => result.parade == puzzle.given and result.turn() != :over(:closed)
    none => result.parade.horses.is_empty() and result.turn() == :ringmaster
  }

  Game { cast, parade: cast.puzzle?.given else Parade(), is_closed: false, is_helped: false }
}

pub fn Game.turn(self) -> Turn {
  // A game never ends with a horse unpainted.
  claim (result == :painter) == (@parade.waiting is not none)

  // It goes on until there's a reason to end, and the reason that it gives is true.
  spec wears_all = every pattern: Pattern { @parade.is_worn(pattern) }
  spec is_reached = @cast.puzzle is some(puzzle) and @parade.patterns_used() >= puzzle.target
  spec is_last = @parade.horses.size == @cast.horses()
  spec is_full = every minute in 0..show_minutes { @parade.crowd(minute) == 3 }
  claim match result {
    :painter => true
    :ringmaster => not (wears_all or is_reached or is_last or is_full or @is_closed)
    :over(:all_patterns) => wears_all
    :over(:target_reached) => is_reached
    :over(:stable_empty) => is_last
    :over(:ring_full) => is_full
    :over(:closed) => @is_closed
  }

  if @parade.waiting is not none { return :painter }
  if @parade.patterns_used() == Pattern.all.size { return :over(:all_patterns) }
  if @has_reached_target() { return :over(:target_reached) }
  if @parade.horses.size >= @cast.horses() { return :over(:stable_empty) }
  if not has_room(@parade) { return :over(:ring_full) }
  if @is_closed { :over(:closed) } else { :ringmaster }
}

fn Game.has_reached_target(self) -> Bool {
  @cast.puzzle is some(puzzle) and @parade.patterns_used() >= puzzle.target
}

fn has_room(parade: Parade) -> Bool {
  for minute in 0..show_minutes {
    if parade.has_room_for(Stay { enters: minute, leaves: minute + 1 }) { return true }
  }

  false
}

pub fn Game.is_over(self) -> Bool { @turn() is :over(_) }

pub fn Game.person_may_send(self) -> Bool { @turn() == :ringmaster and @cast.ringmaster == :person }

pub fn Game.person_may_paint(self) -> Bool { @turn() == :painter and @cast.painter == :person }

pub fn Game.page_may_move(self) -> Bool {
  claim result == match @turn() {
    :ringmaster => @cast.ringmaster != :person
    :painter => @cast.painter != :person
    :over(_) => false
  }

  not (@is_over() or @person_may_send() or @person_may_paint())
}

// Whether a person has played a part in this game, and it isn't finished.
pub fn Game.has_work_to_lose(self) -> Bool {
  if @cast.puzzle is some(puzzle) { return @parade != puzzle.given and not @is_over() }
  is_watched = @cast.ringmaster != :person and @cast.painter != :person
  not (is_watched or @is_over() or @parade.horses.is_empty())
}

pub fn Game.is_solved(self) -> Bool {
  claim result
    == (@is_over() and @cast.puzzle is some(puzzle) and match puzzle.role() {
      :ringmaster => @parade.patterns_used() >= puzzle.target
      :painter => @parade.patterns_used() < puzzle.target
    })

  @is_over() and @cast.puzzle is not none and @has_reached_target() == (@cast.ringmaster == :person)
}

pub fn Game.is_failed(self) -> Bool { @cast.puzzle is not none and @is_over() and not @is_solved() }

// Whether this is a puzzle that its player can be sure of solving, unless they give up.
pub spec fn Game.is_winnable(self) -> Bool {
  @cast.puzzle is some(puzzle) and puzzle.is_winnable(@parade.horses, @parade.waiting)
}

// Whether all that happened between two games is that a horse was sent.
spec fn was_sent(earlier: Game, later: Game, stay: Stay) -> Bool {
  earlier.parade.waiting is none
    and later.parade.waiting == some(stay)
    and later.parade.horses == earlier.parade.horses
    and later.is_closed == earlier.is_closed
    and later.is_helped == earlier.is_helped
}

// Whether all that happened between two games is that the waiting horse was given this pattern.
spec fn was_painted(earlier: Game, later: Game, pattern: Pattern) -> Bool {
  earlier.parade.waiting is some(stay)
    and later.parade.waiting is none
    and later.parade.horses == earlier.parade.horses + [Horse { stay, pattern }]
    and later.is_closed == earlier.is_closed
    and later.is_helped == earlier.is_helped
}

pub fn Game.send(edit self, stay: Stay) -> Bool {
  spec fits = every minute in stay.enters..stay.leaves { old @parade.crowd(minute) < 3 }
  claim result == (old @turn() == :ringmaster and @cast.ringmaster == :person and fits)
  claim if result { was_sent(old self, self, stay) } else { identical(self, old self) }

  @person_may_send() and @parade.send(stay)
}

pub fn Game.paint(edit self, pattern: Pattern) -> Bool {
  spec fits = old @parade.waiting is some(stay) and not old @parade.clashes(stay, pattern)
  claim result == (@cast.painter == :person and fits)
  claim if result { was_painted(old self, self, pattern) } else { identical(self, old self) }

  proof painting_keeps_to_the_script(self)
  @person_may_paint() and @parade.paint(pattern)
}

// A person who plays the ringmaster may end the parade early, once it has a horse.
pub fn Game.may_close(self) -> Bool { @person_may_send() and not @parade.horses.is_empty() }

pub fn Game.close(edit self) {
  spec is_allowed =
    old @turn() == :ringmaster and old @cast.ringmaster == :person and old @parade.horses.size > 0
  claim if is_allowed { @turn() == :over(:closed) } else { identical(self, old self) }
  claim identical(@parade, old @parade)

  if @may_close() { @is_closed = true }
}

// On a puzzle player's turn, notes that they've asked for help, and returns a move that still wins.
pub fn Game.suggest(edit self) -> Move? {
  spec is_allowed = old @cast.puzzle is not none and old (@person_may_send() or @person_may_paint())
  claim identical(self, Game { ..old self, is_helped: old @is_helped or is_allowed })
  claim is_allowed or result is none
  claim if is_allowed and @cast.puzzle is some(puzzle) {
    match result {
      some(move) => puzzle.keeps_the_win(@parade.horses, @parade.waiting, move)
      none => every move: Move {
        not puzzle.keeps_the_win(@parade.horses, @parade.waiting, move)
      }
    }
  }

  puzzle = try @cast.puzzle
  if not (@person_may_send() or @person_may_paint()) { return none }
  @is_helped = true
  puzzle.winning_move(Position(@parade, @parade.horses.size), @parade.waiting)
}

// Makes the page's move, if it's the page's turn.
pub fn Game.play_page(edit self, edit rng: Rng) {
  claim if not old @page_may_move() { identical(self, old self) }
  claim if old @page_may_move() and old @turn() == :ringmaster {
    @parade.waiting is some(sent) and was_sent(old self, self, sent)
  }

  claim if old @page_may_move() and old @parade.waiting is some(sent) {
    @parade.horses.last() is some(horse)
      and was_painted(old self, self, horse.pattern)
      and (@cast.puzzle is not none or thrifty_choices(old @parade, sent).has(horse.pattern))
  }

  // A puzzle's opponent never lets a win go, and never gains one that the player hasn't given it.
  claim @is_winnable() == old @is_winnable()
  claim if old @page_may_move()
      and @cast.puzzle is some(puzzle)
      and old @parade.waiting is some(sent) {
    holds_out(old @parade.horses, sent, @parade.horses, puzzle)
  }

  claim never panics except ["deep recursion"]
  claim terminates

  proof trotter_always_has_a_horse(self)
  proof painting_keeps_to_the_script(self)
  if @cast.puzzle is some(puzzle) {
    if @page_may_move() { automaton.answer(edit @parade, puzzle) }
  } else if @turn() == :ringmaster and @cast.ringmaster is :character(ringmaster) {
    stay = ringmaster.choose(@parade, edit rng) else panic("the ringmaster has no horse to send")
    if not @parade.send(stay) { panic("the ringmaster chose a stay that isn't allowed") }
  } else if @cast.painter is :character(painter)
      and painter.choose(@parade, edit rng) is some(pattern) {
    if not @parade.paint(pattern) { panic("the painter chose a pattern that isn't allowed") }
  }
}
