// The ring, with the ringmaster in one corner and the painter in the other.
import ../art/figure { Figure, Look, Portrait, painter_look, ringmaster_look }
import ../banter
import ../finale
import ../show
import ./prizes { Prizes }
import ./ring { Ring }

pub view Stage() {
  cast = show.game.cast

  <div class="stage">
    <div class="scene"><Ring lineup={finale.horses_on_show} minute={finale.minute}/></div>
    <Corner
      look={ringmaster_look(cast.ringmaster)}
      name={cast.ringmaster.label() else if cast.painter == :person { "Ringmaster" } else { "You" }}
      speech={banter.from_ringmaster(show.game)}
      has_turn={show.turn == :ringmaster}
    />
    <Corner
      look={painter_look(cast.painter)}
      name={cast.painter.label() else if cast.ringmaster == :person { "Painter" } else { "You" }}
      speech={banter.from_painter(show.game)}
      has_turn={show.turn == :painter}
    />
  </div>
}

view Corner(look: Look, name: Str, speech: Text?, has_turn: Bool) {
  <div class="corner" class.painter={look.is_painter} class.active={has_turn}>
    <div class="person">
      <Figure look={look}/>
      <Portrait look={look}/>
      <b>{name}</b>
    </div>
    // The page's players talk, and a person gets the ribbons beside them instead.
    if speech is some(words) { <p class="speech" key={words}>{words}</p> } else { <Prizes/> }
  </div>
}
