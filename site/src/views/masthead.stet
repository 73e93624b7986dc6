// The title, with the ways to the rules and back to the programme.
import icons { Icon }
import router
import widgets/dialog
import ../show
import ./help { Help }
import ./programme

const leaving_question = "Leave this parade?"

// A game isn't saved, so a reload, Back or closing the tab would lose it too.
task ask_before_unloading {
  run while show.is_open and show.game.has_work_to_lose()

  await router.ask_before_leaving(leaving_question)
}

action go_to_programme() {
  skip if running

  if show.game.has_work_to_lose() {
    reward = if show.game.cast.puzzle is none { "ribbon" } else { "star" }
    is_sure = await dialog.confirm(
      leaving_question,
      detail: "It isn't finished, so it won't be kept or win a {reward}.",
      accept: "Leave",
      decline: "Keep playing",
    )
    if not is_sure { return }
  }

  show.leave()
}

pub view Masthead() {
  var shows_help = false

  <header id="masthead" class="masthead">
    <h1>"Dapples " <i>"for the"</i> " Parade"</h1>
    if show.is_open and show.game.cast.puzzle is not none {
      <button aria-label="Puzzles" on.click={go_to_programme()}>
        <Icon name={icons.puzzle}/>
        <span class="wide-only">"Puzzles"</span>
      </button>
    } else if show.is_open or programme.shows_puzzles {
      <button
        aria-label="New game"
        on.click={if show.is_open { go_to_programme() } else { programme.turn_to_opponents() }}
      >
        <Icon name={icons.house}/>
        <span class="wide-only">"New game"</span>
      </button>
    }
    <button aria-label="How to play" on.click={@shows_help = true}>
      <Icon name={icons.book_open}/>
      <span class="wide-only">"How to play"</span>
    </button>
  </header>
  if @shows_help { <Help on.close={@shows_help = false}/> }
  <dialog.ConfirmDialog/>
}
