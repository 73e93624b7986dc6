// The chart of the parade: the gate where horses arrive, and then a row for each pattern.
import ../art/coats { Swatch }
import ../finale
import ../lineup { Performer }
import ../puzzles/blame { Blunder }
import ../rules/pattern { Pattern }
import ../rules/stay { Stay }
import ../show
import ./pots { Offers, Pot }
import ./review { Review, Scrubber }
import ./sketch
import ./timeline { Axis, Bar, Crowds, Span, Trace }
import ./undo { UndoScrolls }

pub view Board() {
  <div class="board">
    <div class="legend">
      <p class="minutes">"Minute"</p>
      <p class="gate-label">
        if not show.game.is_over() { "At the gate" }
      </p>
      <p class="crowd-label">"In the ring"</p>
      for pattern in Pattern.all { <Pot pattern={pattern}/> }
      if not show.game.is_over() and show.game.cast.ringmaster == :person { <sketch.HandleLabels/> }
    </div>
    <UndoScrolls>
      <Axis/>
      <Track/>
      if show.game.is_over() {
        <Scrubber/>
      } else if show.game.cast.ringmaster == :person {
        <sketch.Handles/>
      }
    </UndoScrolls>
  </div>
}

view Track() {
  <div class="track">
    <div class="gate"></div>
    // Crowds go by the stays alone, so they needn't be worked out again as the coats change.
    <Crowds lineup={show.horses_as_painted}/>
    if show.game.parade.waiting is some(stay) { <Band stay={stay}/> }
    for horse in finale.horses_on_show { <Trace horse={horse}/> }
    <div class="bars" role="list" aria-label="Horses">
      for horse in finale.horses_on_show {
        <Bar
          horse={horse}
          is_marked={is_in_the_way(horse) or finale.blunder?.number == horse.number}
        />
      }
    </div>
    if show.game.is_over() {
      if finale.blunder is some(blunder) { <BetterMove blunder={blunder}/> }
      <Review/>
    } else if show.game.person_may_paint() {
      <Offers/>
    } else if show.game.cast.ringmaster == :person {
      if sketch.stay is some(stay) { <SketchBar stay={stay}/> }
      <sketch.Pad/>
    }
  </div>
}

// Marks a stay's minutes from the top of the chart to the bottom.
view Band(stay: Stay) { <Span stay={stay} class="band">""</Span> }

view SketchBar(stay: Stay) {
  <Band stay={stay}/>
  <Span stay={stay} class="sketch" class.crowded={not sketch.fits}>""</Span>
}

// The move that would have kept a puzzle's win. Hindsight's painting takes over the rows, so a
// pattern is drawn there only beside the painter's own.
view BetterMove(blunder: Blunder) {
  match blunder.better {
    :send(stay) => <Span stay={stay} class="better better-stay">
      <b>"{stay.enters} to {stay.leaves}"</b>
    </Span>
    :paint(pattern) => if not finale.shows_hindsight {
      <Span
        stay={show.game.parade.horses[blunder.number].stay}
        class="better better-coat row-{pattern.name}"
      >
        <Swatch coat={pattern}/>
      </Span>
    }
  }
}

// Whether the horse that's waiting, or else the one that's being sketched, meets this one.
fn is_in_the_way(horse: Performer) -> Bool {
  if show.game.is_over() { return false }
  newcomer = show.game.parade.waiting else sketch.stay else return false
  horse.coat is not none and newcomer.meets(horse.stay)
}
