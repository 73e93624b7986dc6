// The pieces that are laid out along the show's minutes.
import ../art/coats { Swatch }
import ../lineup { Performer, in_ring, initial_of }
import ../rules/parade { ring_capacity }
import ../rules/stay { Stay, show_minutes }

pub fn percent(minutes: Int) -> F64 { F64(minutes) * 100.0 / F64(show_minutes) }

// The minute that a pointer is over, in an element that's as wide as the show.
pub fn minute_under(pointer: PointerEvent) -> Int {
  (pointer.x * F64(show_minutes) / pointer.width).floor().to_int_clamped(0, show_minutes - 1)
}

// A box that's as wide as a stay, and starts where it does.
pub view Span(stay: Stay, children: view(), ...div) {
  <div
    class="span"
    style.left="{percent(stay.enters)}%"
    style.width="{percent(stay.minutes())}%"
    ...
  >
    children()
  </div>
}

pub view Axis() {
  <div class="axis" aria-hidden="true">
    for minute in 0..=show_minutes by 3 { <span style.left="{percent(minute)}%">{minute}</span> }
  </div>
}

// A block for each horse in each minute, and shading down the chart wherever the ring is full.
pub view Crowds(lineup: [Performer]) {
  <div class="crowds" aria-hidden="true">
    for minute in 0..show_minutes {
      crowd = in_ring(lineup, minute).size
      <div class="crowd" class.full={crowd == ring_capacity}>
        for seat in 0..ring_capacity { <i class.taken={seat < crowd}></i> }
      </div>
    }
  </div>
}

// A horse's bar. It lies in its pattern's row, or in the gate until it first has one. A red line
// marks one that's in the way or is blamed, and a peak shows that hindsight has changed its coat.
pub view Bar(horse: Performer, is_marked: Bool) {
  is_short = horse.stay.minutes() < 3

  <Span
    stay={horse.stay}
    class="bar row-{horse.coat?.name else horse.former?.name else "gate"}"
    class.short={is_short}
    class.washed={horse.coat is none and horse.former is not none}
    class.marked={is_marked}
    role="listitem"
    title={describe(horse)}
    aria-description={if horse.has_peak() { "Its coat had to change" } else { none }}
  >
    <Swatch coat={horse.coat}/>
    if horse.has_peak() {
      <svg class="peak" viewBox="0 0 2 1" preserveAspectRatio="none" aria-hidden="true">
        <path d="M0 1 1 0 2 1Z"/>
      </svg>
    }
    // The style sheet shows the name if there's room for it, and otherwise the initial.
    if not is_short { <b class="name" aria-hidden="true">{horse.name()}</b> }
    <b class="initial" aria-hidden="true">{initial_of(horse.number)}</b>
  </Span>
}

// The outline that's left where a horse used to be.
pub view Trace(horse: Performer) {
  former = horse.former else return

  <Span stay={horse.stay} class="trace row-{former.name}"><Swatch coat={former}/></Span>
}

fn describe(horse: Performer) -> Text {
  "{horse.name()}, {horse.stay.enters} to {horse.stay.leaves}, {horse.coat?.label else "unpainted"}"
}
