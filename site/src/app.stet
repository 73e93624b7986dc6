import ./art/coats { CoatTiles }
import ./show
import ./views/play { Play }
import ./views/programme { Programme }

view Page() {
  <div class="page light">
    <CoatTiles/>
    <header class="masthead">
      <h1>"Dapples " <i>"for the"</i> " Parade"</h1>
      if show.is_open { <button on.click={show.leave()}>"Programme"</button> }
    </header>
    <main class="tent">
      if show.is_open { <Play key={show.round}/> } else { <Programme/> }
    </main>
  </div>
}
