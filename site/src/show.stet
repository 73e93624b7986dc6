// The game that's on the page. Only this file can assign to it, so keep tasks and views out of
// here: they then have to go through Sitting's methods, and can't put back an earlier copy.
import random
import ./cast { Cast }
import ./lineup
import ./puzzles/puzzle { Move }
import ./rules/pattern { Pattern }
import ./rules/stay { Stay }
import ./sitting { Sitting }

var sitting = Sitting()

// The pattern that the painter last tried to give the waiting horse, if that wasn't allowed.
pub var refused: Pattern? = none

// What Suggest has said about the move that a puzzle's player is now choosing.
pub type Advice = unasked | wins(Move) | hopeless
pub var advice = Advice.unasked

pub live game = @sitting.game
pub live is_open = @sitting.is_open
pub live round = @sitting.round
pub live turn = @game.turn()

// The horses in the painter's own coats, whatever the finale is showing.
pub live horses_as_painted = lineup.as_painted(@game.parade)

pub fn start(cast: Cast) {
  @sitting.start(cast)
  @refused = none
  @advice = :unasked
}

pub fn leave() { @sitting.leave() }

// Returns false if the horse can't be sent.
pub fn send(stay: Stay) -> Bool {
  is_sent = @sitting.send(stay)
  if is_sent { @advice = :unasked }
  is_sent
}

pub fn close() { @sitting.close() }

pub fn paint(pattern: Pattern) {
  if not @is_open or not @game.person_may_paint() { return }
  @refused = if @sitting.paint(pattern) { none } else { pattern }
  if @refused is none { @advice = :unasked }
}

// Answers Suggest in a puzzle.
pub fn advise() {
  if not (@game.person_may_send() or @game.person_may_paint()) { return }
  @advice = if @sitting.suggest() is some(move) { :wins(move) } else { :hopeless }
  @refused = none
}

pub fn play_page() {
  var rng = fresh_rng()
  @sitting.play_page(edit rng)
}

pub fn fresh_rng() -> random.Rng { random.new(Random.bytes(8).load_le64(0)) }
