// The ribbons that are at stake in a game, and then the one that it won.
import ../art/rosette { Rosette }
import ../ribbons { Ribbon, goal, prize, standing }
import ../show

pub view Prizes() {
  if goal(show.game.cast, :gold) is none { return }

  held = standing(show.game)

  if prize(show.game) is some(ribbon) {
    <p class="award" role="status"><Rosette ribbon={ribbon}/>"{ribbon.label} ribbon!"</p>
  } else {
    <ul class="goals" aria-label="Ribbons to win">
      for ribbon in Ribbon.all {
        <li class.held={held == ribbon} title="{ribbon.label} ribbon">
          <Rosette ribbon={ribbon}/>
          {goal(show.game.cast, ribbon)?.label() else ""}
        </li>
      }
    </ul>
  }
}
