// The chart of the parade: the gate where horses arrive, and then a row for each pattern.
import ./pots { Offers, Pot }
import ../rules/stay { Stay }
import ../rules/pattern { Pattern }
import ../lineup { Performer }
import ../show
import ./timeline { Axis, Bar, Crowds, Span }

pub view Board() {
  <div class="board">
    <div class="legend">
      <p class="minutes">"Minute"</p>
      <p class="gate-label">"At the gate"</p>
      <p class="crowd-label">"In the ring"</p>
      for pattern in Pattern.all { <Pot pattern={pattern}/> }
    </div>
    <div>
      <Axis/>
      <div class="track">
        <div class="gate"></div>
        <Crowds lineup={show.performers}/>
        if show.game.parade.waiting is some(stay) { <Band stay={stay}/> }
        <div role="list" aria-label="Horses">
          for horse in show.performers {
            <Bar horse={horse} is_marked={is_in_the_way(horse)}/>
          }
        </div>
        if show.game.person_may_paint() { <Offers/> }
      </div>
    </div>
  </div>
}

// Marks a stay's minutes from the top of the chart to the bottom.
view Band(stay: Stay) { <Span stay={stay} class="band">""</Span> }

fn is_in_the_way(horse: Performer) -> Bool {
  horse.coat is not none and show.game.parade.waiting is some(stay) and stay.meets(horse.stay)
}
