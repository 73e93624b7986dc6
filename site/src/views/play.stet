// The screen for a game.
import ../show
import ./board { Board }
import ./goal { Goal }
import ./prompt { Prompt }
import ./stage { Stage }

pub view Play() {
  if show.game.cast.puzzle is some(puzzle) { <Goal puzzle={puzzle}/> }
  <Stage/>
  <div class="paper"><Prompt/><Board/></div>
}
