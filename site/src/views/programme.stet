// The first screen, where a person chooses a role and an opponent.
import ../game { Cast }
import ../lineup { Performer }
import ../rules/stay { Stay }
import ../players/ringmasters { Ringmaster }
import ../players/painters { Painter }
import ../show
import ./ring { Ring }

const first_minute = Stay { enters: 0, leaves: 1 }

const poster_horses: List<Performer> = [
  Performer { number: 0, stay: first_minute, coat: :hearts },
  Performer { number: 1, stay: first_minute, coat: :stars },
  Performer { number: 2, stay: first_minute, coat: :leopard },
]

pub view Programme() {
  <div class="scene"><Ring lineup={poster_horses} minute={0}/></div>
  <div class="paper programme">
    <p class="pitch">
      "Horses that meet in the ring must wear different coats, and only three fit at once. "
      <em>"So how could a parade ever need seven patterns?"</em>
    </p>
    <section>
      <h2>"Be the ringmaster"</h2>
      <p>"Choose when each horse enters and leaves, and force out every pattern."</p>
      for painter in Painter.all {
        <Opponent name={painter.label} habit={painter.habit} cast={Cast { painter }}/>
      }
    </section>
    <section>
      <h2>"Be the painter"</h2>
      <p>"Paint each horse the moment it's sent, in as few patterns as you can."</p>
      for ringmaster in Ringmaster.all {
        <Opponent name={ringmaster.label} habit={ringmaster.habit} cast={Cast { ringmaster }}/>
      }
    </section>
    <footer>
      <button on.click={show.start(Cast {})}>"Two players, one screen"</button>
      <button on.click={show.start(Cast { ringmaster: :grand, painter: :whimsical })}>
        "Watch the page play itself"
      </button>
    </footer>
  </div>
}

view Opponent(name: Str, habit: Str, cast: Cast) {
  <button class="plain opponent" aria-label="Play against {name}" on.click={show.start(cast)}>
    <span class="billing"><b>{name}</b><small>{habit}</small></span>
  </button>
}
