// What happens after a game: the coats that have to change are washed off, and the parade is run
// and repainted with hindsight. None of it changes the game itself.
import ./lineup
import ./puzzles/blame { first_blunder }
import ./rules/hindsight { fullest }
import ./rules/stay { show_minutes }
import ./show

// At `curtain` the finished parade is left up for a moment, and then the repainting starts itself.
type Phase = curtain | repainting | with_hindsight | as_painted

var phase = Phase.curtain
var playhead = 0

// Whether the repainting that's running ends on hindsight's painting, or goes back to the
// painter's.
var rests_on_hindsight = true

tested claim show.game.is_over() or @phase == :curtain

pub live is_resting = @phase is :with_hindsight | :as_painted
pub live shows_hindsight = @phase is :repainting | :with_hindsight

live repainted_until: Int? = match @phase {
  :curtain | :as_painted => none
  :repainting => @playhead
  :with_hindsight => show_minutes
}

// The horses that are drawn, during a game and after it. They have the stays of
// `show.horses_as_painted`, but their coats follow the repainting.
pub live horses_on_show = lineup.on_show(show.game, @repainted_until)

pub live minute = if @phase == :curtain {
  lineup.spotlight(show.horses_as_painted)
} else {
  @playhead
}

pub live blunder = first_blunder(show.game)

task start_afresh {
  restart on show.round

  @phase = :curtain
}

task raise_curtain {
  run while show.is_open and show.game.is_over() and @phase == :curtain

  // The blame for a failed puzzle speaks of the painter's coats, so those are what's left on show.
  await sleep(2s)
  start_repainting(ends_with_hindsight: not show.game.is_failed())
}

task run_parade {
  run while show.is_open and @phase == :repainting

  loop {
    await sleep(time_on(@playhead))
    if @playhead == show_minutes - 1 { break }
    @playhead += 1
  }

  // It comes to rest on the crowd that shows why no fewer patterns would do.
  @playhead = fullest(show.game.parade.horses).minute
  @phase = if @rests_on_hindsight { :with_hindsight } else { :as_painted }
}

// The parade hurries through the minutes in which no horse enters.
fn time_on(minute: Int) -> Duration {
  if show.horses_as_painted.any(horse => horse.stay.enters == minute) { 480ms } else { 90ms }
}

pub fn start_repainting(ends_with_hindsight: Bool = true) {
  @rests_on_hindsight = ends_with_hindsight
  @playhead = 0
  @phase = :repainting
}

pub fn compare(with_hindsight: Bool) {
  if not @is_resting { @playhead = fullest(show.game.parade.horses).minute }
  @phase = if with_hindsight { :with_hindsight } else { :as_painted }
}

pub fn look_at(minute: Int) {
  compare(@phase != :as_painted)
  @playhead = minute
}

// Which painting is on show, and at which minute. views/undo.stet keeps one, in case of a scroll.
pub type Viewpoint { phase: Phase, playhead: Int }
pub live viewpoint = Viewpoint { phase: @phase, playhead: @playhead }

pub fn go_back_to(before: Viewpoint) {
  @phase = before.phase
  @playhead = before.playhead
}
