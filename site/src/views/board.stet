// The chart of the parade: the gate where horses arrive, and then a row for each pattern.
import ../art/coats { Swatch }
import ../rules/pattern { Pattern }
import ../show
import ./timeline { Axis, Bar, Crowds }

pub view Board() {
  <div class="board">
    <div class="legend">
      <p class="minutes">"Minute"</p>
      <p class="gate-label">"At the gate"</p>
      <p class="crowd-label">"In the ring"</p>
      for pattern in Pattern.all { <Pot pattern={pattern}/> }
    </div>
    <div>
      <Axis/>
      <div class="track">
        <div class="gate"></div>
        <Crowds lineup={show.performers}/>
        <div role="list" aria-label="Horses">
          for horse in show.performers { <Bar horse={horse}/> }
        </div>
      </div>
    </div>
  </div>
}

view Pot(pattern: Pattern) {
  <div class="pot" class.sealed={not show.game.parade.is_worn(pattern)}>
    <span class="paint"><Swatch coat={pattern}/></span>
    <span class="name">{pattern.label}</span>
  </div>
}
