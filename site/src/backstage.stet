// The page makes its own moves here, whenever it's its turn.
import ./show

// These pauses let a person see one move before the next is made.
const painter_pause = 600ms
const ringmaster_pause = 750ms

task play_for_the_page {
  run while show.is_open and show.game.page_may_move()
  restart on show.round

  loop {
    await sleep(if show.turn == :painter { painter_pause } else { ringmaster_pause })
    show.play_page()
  }
}
