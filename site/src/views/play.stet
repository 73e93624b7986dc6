// The screen for a game.
import ../finale
import ./board { Board }
import ./prompt { Prompt }
import ./ring { Ring }

pub view Play() {
  <div class="scene"><Ring lineup={finale.performers} minute={finale.minute}/></div>
  <div class="paper"><Prompt/><Board/></div>
}
