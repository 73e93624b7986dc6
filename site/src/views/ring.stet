// The ring at one minute of the show. Horses trot in from the left, and out to the right.
import ../art/horse { Horse }
import ../art/tent { Tent }
import ../lineup { Performer, in_ring }

const horse_spacing = 212
const wings = 470

pub view Ring(lineup: [Performer], minute: Int) {
  live present = in_ring(lineup, minute)

  <svg
    class="ring"
    viewBox="-400 0 2000 270"
    preserveAspectRatio="xMidYMid slice"
    role="img"
    aria-label={describe(@present)}
  >
    <Tent/>
    for horse in lineup {
      <g
        class="performer"
        class.away={not horse.stay.includes(minute)}
        style.translate="{offset(horse, @present, minute)}px 0"
      >
        <ellipse cx="594" cy="229" rx="74" ry="7" fill="#b98a4a" opacity="0.45"/>
        <g transform="translate(498 46) scale(0.96)"><Horse coat={horse.coat}/></g>
        <text x="596" y="256">{horse.name()}</text>
      </g>
    }
  </svg>
}

// How far to the right of the ring's middle a horse stands.
fn offset(horse: Performer, present: [Performer], minute: Int) -> Int {
  if present.find(horse) is some(place) {
    return (present.size - 1 - 2 * place) * horse_spacing / 2
  }

  if minute < horse.stay.enters { -wings } else { wings }
}

fn describe(present: [Performer]) -> Text {
  if present.is_empty() { return "The ring is empty" }
  coats = present.map(horse => "{horse.name()} in {horse.coat?.label else "no pattern"}")
  "In the ring: {coats.join(", ")}"
}
