import ./art/coats { CoatTiles }
import ./lineup { Performer }
import ./rules/stay { Stay }
import ./views/ring { Ring }

const whole_show = Stay { enters: 0, leaves: 36 }

const poster_horses: List<Performer> = [
  Performer { number: 0, stay: whole_show, coat: :hearts },
  Performer { number: 1, stay: whole_show, coat: :stars },
  Performer { number: 2, stay: whole_show, coat: :leopard },
]

view Page() {
  <main class="light">
    <CoatTiles/>
    <Ring lineup={poster_horses} minute={0}/>
  </main>
}
