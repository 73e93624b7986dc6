// The first screen, where a person chooses a role and an opponent, or a puzzle.
import ../art/figure { Figure, Look, Portrait, painter_look, ringmaster_look }
import ../art/medal { Medal }
import ../art/rosette { Rosette }
import ../cast { Cast }
import ../lineup { Performer }
import ../players/painters { Painter }
import ../players/ringmasters { Ringmaster }
import ../puzzles/book { puzzles }
import ../puzzles/puzzle { Puzzle, Role }
import ../rules/stay { Stay }
import ../saved_prizes
import ../show
import ./ring { Ring }

const first_minute = Stay { enters: 0, leaves: 1 }

const poster_horses: List<Performer> = [
  Performer { number: 0, stay: first_minute, coat: :hearts },
  Performer { number: 1, stay: first_minute, coat: :stars },
  Performer { number: 2, stay: first_minute, coat: :leopard },
]

const watched_cast = Cast { ringmaster: :character(:grand), painter: :character(:whimsical) }

// The list of puzzles takes the opponents' place, and is still there when a puzzle is left.
pub var shows_puzzles = false

pub fn turn_to_opponents() { @shows_puzzles = false }

pub view Programme() {
  if @shows_puzzles { <Puzzles/> } else { <Opponents/> }
}

view Puzzles() {
  <div class="paper programme">
    <p class="pitch">
      "Each puzzle teaches one trick, in three horses or fewer. "
      <em>"Your opponent never makes a mistake."</em>
    </p>
    for role in Role.all {
      <section>
        <h2>"Puzzles for the {role.name}"</h2>
        for puzzle in puzzles.filter(puzzle => puzzle.role() == role) {
          <PuzzleButton puzzle={puzzle}/>
        }
      </section>
    }
  </div>
}

view PuzzleButton(puzzle: Puzzle) {
  terms = "{puzzle.goal()} with {puzzle.left.with_noun("horse", "horses")}"
  best = saved_prizes.star_chart.star_for(puzzle)

  <button
    class="plain opponent puzzle"
    aria-label={puzzle.title}
    aria-description={
      if best is some(star) { "{terms}. {star.label} star. {puzzle.lesson}" } else { terms }
    }
    title={best.map(star => "Your best: {star.label}")}
    on.click={show.start(Cast.for_puzzle(puzzle))}
  >
    <span class="billing">
      <b>{puzzle.title}</b>
      <small>{terms}</small>
      if best is not none { <small class="lesson">{puzzle.lesson}</small> }
    </span>
    <Medal star={best}/>
  </button>
}

view Opponents() {
  <div class="scene poster">
    <Ring lineup={poster_horses} minute={0}/>
    <div class="hosts"><Figure look={:grand}/><Figure look={:hasty}/></div>
  </div>
  <div class="paper programme">
    <p class="pitch">
      "Horses that meet in the ring must wear different coats, and only three fit at once. "
      <em>"So how could anyone be forced to use seven patterns?"</em>
    </p>
    <button class="primary to-puzzles" on.click={@shows_puzzles = true}>
      "Learn the tricks in twelve puzzles"
    </button>
    <section>
      <h2>"Be the ringmaster"</h2>
      <p>"Choose when each horse enters and leaves, and force out every pattern."</p>
      for painter in Painter.all {
        <Opponent
          look={painter_look(:character(painter))}
          name={painter.label}
          habit={painter.habit}
          cast={Cast { painter: :character(painter) }}
        />
      }
    </section>
    <section>
      <h2>"Be the painter"</h2>
      <p>"Paint each horse the moment it's sent, in as few patterns as you can."</p>
      for ringmaster in Ringmaster.all {
        <Opponent
          look={ringmaster_look(:character(ringmaster))}
          name={ringmaster.label}
          habit={ringmaster.habit}
          cast={Cast { ringmaster: :character(ringmaster) }}
        />
      }
    </section>
    <footer>
      <button on.click={show.start(Cast {})}>"Two players, one screen"</button>
      <button on.click={show.start(watched_cast)}>"Watch the page play itself"</button>
    </footer>
  </div>
}

view Opponent(look: Look, name: Str, habit: Str, cast: Cast) {
  best = saved_prizes.shelf.against(cast)

  <button
    class="plain opponent"
    aria-label="Play against {name}"
    title={best.map(ribbon => "Your best: {ribbon.label}")}
    on.click={show.start(cast)}
  >
    <Portrait look={look}/>
    <span class="billing"><b><i>"against "</i>{name}</b><small>{habit}</small></span>
    <Rosette ribbon={best}/>
  </button>
}
