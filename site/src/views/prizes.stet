// The ribbons or stars that are at stake in a game, and then the one that it won.
import ../art/medal { Medal }
import ../art/rosette { Rosette }
import ../ribbons { Ribbon, goal, prize, standing }
import ../show
import ../stars { Star, star_at_stake, star_won }

pub view Prizes() {
  if show.game.cast.puzzle is none { <Ribbons/> } else { <Stars/> }
}

view Stars() {
  if star_won(show.game) is some(star) {
    <p class="award" role="status"><Medal star={star}/>"{star.label} star!"</p>
  } else if not show.game.is_over() {
    <ul class="goals" aria-label="Stars to win">
      for star in Star.all {
        <li class.held={star == star_at_stake(show.game)} title="{star.label} star">
          <Medal star={star}/>
          if star == :gold { "Unaided" } else { "With help" }
        </li>
      }
    </ul>
  }
}

view Ribbons() {
  if goal(show.game.cast, :gold) is none { return }

  held = standing(show.game)

  if prize(show.game) is some(ribbon) {
    <p class="award" role="status"><Rosette ribbon={ribbon}/>"{ribbon.label} ribbon!"</p>
  } else {
    <ul class="goals" aria-label="Ribbons to win">
      for ribbon in Ribbon.all {
        <li class.held={held == ribbon} title="{ribbon.label} ribbon">
          <Rosette ribbon={ribbon}/>
          {goal(show.game.cast, ribbon)?.label() else ""}
        </li>
      }
    </ul>
  }
}
