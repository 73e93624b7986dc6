// The strip above the chart, which says whose turn it is and what they can do.
import ../show
import ../wording

pub view Prompt() {
  <div class="prompt">
    <div class="words" role="status">
      match show.turn {
        :ringmaster => <Waiting
          doing="choosing the next stay"
          who={show.game.cast.ringmaster?.label else "You"}
        />
        :painter => <PainterTurn/>
        :over(_) => <h2>"The parade is over"</h2>
      }
    </div>
    <Tally/>
  </div>
}

view Waiting(who: Str, doing: Str) {
  <h2 class="waiting">"{who} is {doing}…"</h2>
}

view PainterTurn() {
  parade = show.game.parade
  stay = parade.waiting else return

  if show.game.cast.painter is some(painter) {
    <Waiting who={painter.label} doing="painting {wording.next_name(parade)}"/>
  } else {
    <h2>"Paint {wording.next_name(parade)}, who stays from {stay.enters} to {stay.leaves}"</h2>
  }
  if show.refused is some(pattern) and wording.clash(parade, pattern) is some(why) {
    <p class="trouble">{why}</p>
  } else {
    <p>{wording.company(parade, stay)}</p>
  }
}

view Tally() {
  <dl class="tally">
    <div>
      <dt>"Horses"</dt>
      <dd>{show.performers.size} <small>" of {show.game.cast.horses()}"</small></dd>
    </div>
    <div><dt>"Patterns"</dt><dd>{show.game.parade.patterns_used()}</dd></div>
  </dl>
}
