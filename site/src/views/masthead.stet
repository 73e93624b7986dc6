// The title, with the ways to the rules and back to the programme.
import icons { Icon }
import router
import widgets/dialog
import ../show
import ./help { Help }

const leaving_question = "Leave this parade?"

// A game isn't saved, so a reload, Back or closing the tab would lose it too.
task ask_before_unloading {
  run while show.is_open and show.game.has_work_to_lose()

  await router.ask_before_leaving(leaving_question)
}

action go_to_programme() {
  skip if running

  if show.game.has_work_to_lose() {
    is_sure = await dialog.confirm(
      leaving_question,
      detail: "It isn't finished, so it won't be kept or win a ribbon.",
      accept: "Leave",
      decline: "Keep playing",
    )
    if not is_sure { return }
  }

  show.leave()
}

pub view Masthead() {
  var shows_help = false

  <header id="masthead" class="masthead">
    <h1>"Dapples " <i>"for the"</i> " Parade"</h1>
    if show.is_open {
      <button aria-label="New game" on.click={go_to_programme()}>
        <Icon name={icons.house}/>
        <span class="wide-only">"New game"</span>
      </button>
    }
    <button aria-label="How to play" on.click={@shows_help = true}>
      <Icon name={icons.book_open}/>
      <span class="wide-only">"How to play"</span>
    </button>
  </header>
  if @shows_help { <Help on.close={@shows_help = false}/> }
  <dialog.ConfirmDialog/>
}
