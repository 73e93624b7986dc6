// The screen for a game.
import ./board { Board }
import ./prompt { Prompt }
import ./stage { Stage }

pub view Play() {
  <Stage/>
  <div class="paper"><Prompt/><Board/></div>
}
