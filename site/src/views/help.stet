// How to play, with a small trap as an example.
import widgets/dialog { Dialog }
import ../art/coats { coat_class }
import ../rules/hindsight { hindsight_painting }
import ../rules/parade { Parade }
import ../rules/pattern { Pattern }
import ../rules/stay { Stay }

const trap: Parade = play_trap()

fn play_trap() -> Parade {
  var parade = Parade()
  for (enters, leaves) in [(0, 3), (8, 11), (2, 6), (5, 9)] {
    _ = parade.send(Stay { enters, leaves })
    _ = Pattern.all.any(pattern => parade.paint(pattern))
  }

  parade
}

pub view Help(on.close) {
  <Dialog class="help paper" aria-label="How to play" on.close={on.close()}>
    <h2 tabindex="-1" autofocus>"How to play"</h2>
    <p>
      <b>"The ringmaster"</b>
      " sends horses one at a time, anywhere in the show, but never a fourth into the ring. Drag "
      "across the chart and let go, or press Escape to think again. With a finger or the slider, "
      "sketch the stay and then press Send in."
    </p>
    <p>
      <b>"The painter"</b>
      " gives each horse at once a pattern unlike any that it meets. Press its pot, its row or a "
      "key from 1 to 7. Paint can't be taken back, and every new pattern counts against you."
    </p>
    <p>
      "The parade ends with the seventh pattern, the last horse or a full ring, or when the "
      "ringmaster says so. Then it's repainted with hindsight, which never takes more than three "
      "patterns, and changes as few coats as it can. A peak on top of a bar shows that its coat changed."
    </p>
    <h3>"A first trap"</h3>
    <div class="traps">
      <Trap caption="Painted as sent: three patterns" coats={trap.painting()}/>
      <Trap caption="With hindsight: two" coats={hindsight_painting(trap)}/>
    </div>
    <p>
      "Horses 1 and 2 never meet, so the painter gives them one pattern. Then 3 and 4 bridge the "
      "gap, and 4 needs a third pattern though only two are ever in the ring."
    </p>
    <h3>"Puzzles"</h3>
    <p>
      "Twelve puzzles teach the rest of the tricks. Each begins with some horses already painted, and "
      "their patterns count. You have one to three more horses in which to force a number of patterns "
      "as the ringmaster, or to keep to a number as the painter. Your opponent never makes a mistake, "
      "but every puzzle can be solved."
    </p>
    <p>
      "Solving one wins a gold star. Suggest shows a move that still wins, and makes the star silver. "
      "A ringmaster gives up with End parade. If you fail, you're shown the horse that cost you the "
      "win in red, and a better move in green."
    </p>
    <details>
      <summary>"How to force all seven (a spoiler)"</summary>
      <p>
        "Send four short horses with gaps between them. Say that they all get one pattern. Cover "
        "the two at the ends, and then the two in the middle, with each cover overlapping the next "
        "in a gap. That forces four patterns, with only two in the ring. Build four such groups, "
        "and cover those in the same way. A painter who varies the coats can be caught sooner, by "
        "covering several at once."
      </p>
      <p>
        "H. A. Kierstead and W. T. Trotter showed in 1981 that seven can always be forced, and that "
        "a perfect painter never needs an eighth."
      </p>
    </details>
    <footer><button class="primary" on.click={on.close()}>"Got it"</button></footer>
  </Dialog>
}

view Trap(caption: Str, coats: [Pattern]) {
  <figure>
    <svg viewBox="-2 0 290 100" aria-hidden="true">
      for number, horse in trap.horses key number {
        middle = horse.stay.minutes() * 13
        <g transform="translate({horse.stay.enters * 26} {Int(coats[number]) * 33 + 2})">
          <rect class="coat-{coat_class(coats[number])}" width={2 * middle} height="28" rx="8"/>
          <circle cx={middle} cy="14" r="10"/>
          <text x={middle} y="19">{number + 1}</text>
        </g>
      }
    </svg>
    <figcaption>{caption}</figcaption>
  </figure>
}
