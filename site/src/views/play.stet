// The screen for a game.
import ../lineup { spotlight }
import ../show
import ./board { Board }
import ./prompt { Prompt }
import ./ring { Ring }

pub view Play() {
  <div class="scene"><Ring lineup={show.performers} minute={spotlight(show.performers)}/></div>
  <div class="paper"><Prompt/><Board/></div>
}
