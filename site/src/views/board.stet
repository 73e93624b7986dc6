// The chart of the parade: the gate where horses arrive, and then a row for each pattern.
import ./pots { Offers, Pot }
import ../rules/stay { Stay }
import ../rules/pattern { Pattern }
import ../lineup { Performer }
import ./sketch
import ../show
import ./timeline { Axis, Bar, Crowds, Span }

pub view Board() {
  <div class="board">
    <div class="legend">
      <p class="minutes">"Minute"</p>
      <p class="gate-label">"At the gate"</p>
      <p class="crowd-label">"In the ring"</p>
      for pattern in Pattern.all { <Pot pattern={pattern}/> }
    </div>
    <div>
      <Axis/>
      <div class="track">
        <div class="gate"></div>
        <Crowds lineup={show.performers}/>
        if show.game.parade.waiting is some(stay) { <Band stay={stay}/> }
        <div role="list" aria-label="Horses">
          for horse in show.performers {
            <Bar horse={horse} is_marked={is_in_the_way(horse)}/>
          }
        </div>
        if show.game.person_may_paint() { <Offers/> }
        if sketch.is_allowed {
          if sketch.stay is some(stay) { <Sketch stay={stay}/> }
          <sketch.Pad/>
        }
      </div>
      if show.game.cast.ringmaster is none and not show.game.is_over() { <sketch.Handles/> }
    </div>
  </div>
}

// Marks a stay's minutes from the top of the chart to the bottom.
view Band(stay: Stay) { <Span stay={stay} class="band">""</Span> }

view Sketch(stay: Stay) {
  <Band stay={stay}/>
  <Span stay={stay} class="sketch" class.crowded={not sketch.fits}>""</Span>
}

// Whether the horse that's waiting, or else the one that's being sketched, meets this one.
fn is_in_the_way(horse: Performer) -> Bool {
  newcomer = show.game.parade.waiting else sketch.stay else return false
  horse.coat is not none and newcomer.meets(horse.stay)
}
