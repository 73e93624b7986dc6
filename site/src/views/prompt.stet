// The strip above the chart, which says whose turn it is and what they can do.
import ../finale
import ../cast { Cast }
import ../puzzles/book { next_puzzle }
import ../puzzles/puzzle { Puzzle }
import ../rules/hindsight { hindsight_painting }
import ../rules/pattern { variety }
import ../show
import ../wording
import ./sketch

pub view Prompt() {
  <div class="prompt">
    <div class="words" role="status">
      match show.turn {
        :ringmaster => <RingmasterTurn/>
        :painter => <PainterTurn/>
        :over(ending) => {
          <h2>{wording.outcome(show.game, ending)}</h2>
          <p>{wording.hindsight(show.game.parade)}</p>
          <p>{wording.changed_coats(show.game.parade)}</p>
          if show.game.is_failed() {
            <p class="trouble">{wording.failure(show.game.parade, finale.blunder)}</p>
          } else if show.game.cast.puzzle is some(puzzle) {
            <p class="advice">{puzzle.lesson}</p>
          }
        }
      }
    </div>
    if show.game.is_over() and show.game.cast.puzzle is some(puzzle) {
      <PuzzleButtons puzzle={puzzle}/>
    } else if show.game.is_over() {
      <button class="primary" on.click={show.start(show.game.cast)}>"Play again"</button>
    } else if show.game.cast.ringmaster == :person {
      <RingmasterButtons/>
    } else if show.game.cast.puzzle is not none {
      <div class="buttons">
        <button class.idle={not show.game.person_may_paint()} on.click={show.advise()}>
          "Suggest"
        </button>
      </div>
    }
    <Tally/>
  </div>
}

view PuzzleButtons(puzzle: Puzzle) {
  is_solved = show.game.is_solved()

  <div class="buttons">
    <button class.primary={not is_solved} on.click={show.start(Cast.for_puzzle(puzzle))}>
      "Try again"
    </button>
    if next_puzzle(puzzle) is some(next) {
      <button class.primary={is_solved} on.click={show.start(Cast.for_puzzle(next))}>
        "Next puzzle"
      </button>
    }
  </div>
}

view Waiting(who: Str, doing: Str) {
  <h2 class="waiting">"{who} is {doing}…"</h2>
}

view RingmasterTurn() {
  parade = show.game.parade

  if show.game.cast.ringmaster.label() is some(name) {
    <Waiting who={name} doing="choosing the next stay"/>
  } else if sketch.stay is some(stay) {
    <h2>"{wording.next_name(parade)} would stay from {stay.enters} to {stay.leaves}"</h2>
    if wording.overcrowding(parade, stay) is some(why) {
      <p class="trouble">{why}</p>
    } else if show.advice == :wins(:send(stay)) {
      <p class="advice">"This stay still wins. {wording.company(parade, stay)}"</p>
    } else {
      <p>{wording.company(parade, stay)}</p>
    }
  } else {
    <h2>"Drag across the chart to send in {wording.next_name(parade)}"</h2>
    if show.advice == :hopeless {
      <Hopeless/>
    } else {
      <p>"A horse that meets every pattern so far forces a new one."</p>
    }
  }
}

// Suggest and Send in are never disabled outright, so that a keyboard keeps its place between
// turns.
view RingmasterButtons() {
  may_send = show.game.person_may_send()

  <div class="buttons">
    <button disabled={not show.game.may_close()} on.click={show.close()}>"End parade"</button>
    <button class.idle={not may_send} on.click={sketch.suggest()}>"Suggest"</button>
    <button class="primary" class.idle={not (may_send and sketch.fits)} on.click={sketch.submit()}>
      "Send in"
    </button>
  </div>
}

view PainterTurn() {
  parade = show.game.parade
  stay = parade.waiting else return

  if show.game.cast.painter.label() is some(name) {
    <Waiting who={name} doing="painting {wording.next_name(parade)}"/>
  } else {
    <h2>"Paint {wording.next_name(parade)}, who stays from {stay.enters} to {stay.leaves}"</h2>
  }
  if show.refused is some(pattern) and wording.clash(parade, pattern) is some(why) {
    <p class="trouble">{why}</p>
  } else if show.advice is :wins(:paint(pattern)) {
    <p class="advice">"{pattern.label} still wins."</p>
  } else if show.advice == :hopeless {
    <Hopeless/>
  } else {
    <p>{wording.company(parade, stay)}</p>
  }
}

view Hopeless() { <p class="trouble">"No move wins now."</p> }

view Tally() {
  <dl class="tally">
    <div>
      <dt>"Horses"</dt>
      <dd>{show.horses_as_painted.size} <small>" of {show.game.cast.horses()}"</small></dd>
    </div>
    <div><dt>"Patterns"</dt><dd>{show.game.parade.patterns_used()}</dd></div>
    if show.game.is_over() {
      <div class="hindsight">
        <dt>"Hindsight"</dt><dd>{variety(hindsight_painting(show.game.parade))}</dd>
      </div>
    }
  </dl>
}
