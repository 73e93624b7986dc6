// The two ways to choose a pattern: by its pot, or by its row in the chart.
import ../art/coats { Swatch }
import ../finale
import ../puzzles/puzzle { Move }
import ../rules/pattern { Pattern }
import ../show
import ./timeline { Span }

fn is_blocked(pattern: Pattern) -> Bool {
  show.game.parade.waiting is some(stay) and show.game.parade.clashes(stay, pattern)
}

// Whether Suggest has chosen this pattern, or it would have saved a failed puzzle.
fn is_advised(pattern: Pattern) -> Bool {
  show.advice == :wins(:paint(pattern)) or finale.blunder?.better == Move.paint(pattern)
}

// A pot is never disabled outright, since it would lose the keyboard's focus between turns.
pub view Pot(pattern: Pattern) {
  live is_offered = show.game.person_may_paint() and not is_blocked(pattern)

  <button
    class="plain pot"
    class.sealed={finale.horses_on_show.all(horse => horse.coat != some(pattern))}
    class.offered={@is_offered}
    class.advised={is_advised(pattern)}
    aria-label={pattern.label}
    aria-description={
      if is_blocked(pattern) { "Worn by a horse that this one meets" } else { none }
    }
    on.click={show.paint(pattern)}
  >
    <span class="paint"><Swatch coat={pattern}/></span>
    <span class="name">{pattern.label}</span>
    if @is_offered { <kbd>{Int(pattern) + 1}</kbd> }
  </button>
}

// Shows, in each row, how the waiting horse would look there or that it can't go there.
pub view Offers() {
  stay = show.game.parade.waiting else return

  for pattern in Pattern.all {
    <div
      class="offer row-{pattern.name}"
      class.blocked={is_blocked(pattern)}
      class.advised={is_advised(pattern)}
      role="presentation"
      on.click={show.paint(pattern)}
    >
      if not is_blocked(pattern) {
        <Span stay={stay} class="preview" aria-hidden="true">
          <Swatch coat={pattern}/>
          if not show.game.parade.is_worn(pattern) { <b>"+1"</b> }
        </Span>
      }
    </div>
  }
}
