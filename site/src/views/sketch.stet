// The stay that a person is sketching as ringmaster, and the controls that change it.
import widgets/range_slider { Range, Slider }
import ../players/ringmasters { Ringmaster }
import ../rules/stay { Minute, Stay, show_minutes }
import ../show
import ./timeline { Span, minute_under }

// Letting go more than this many pixels above or below the chart sends nothing.
const reach = 40.0

// The handles have their marks even when no sketch is shown.
pub type Sketch { marks: Range, is_shown: Bool }

const blank = Sketch { marks: Range { low: 3, high: 9 }, is_shown: false }

// A drag that's under way, and the sketch to go back to if it's called off. undo.stet says when.
data Grip { pointer: Int, anchor: Int, replaced: Sketch }

var current = blank
var grip: Grip? = none

pub live stay = if @current.is_shown {
  stay_between(@current.marks.low, @current.marks.high)
} else {
  none
}

pub live fits = @stay is some(stay) and show.game.parade.has_room_for(stay)

// The sketch as it would be if any drag that's under way were called off.
pub live without_drag = @grip?.replaced else @current

task start_afresh {
  restart on show.round

  @current = blank
  @grip = none
}

fn stay_between(enters: Minute, leaves: Minute) -> Stay? {
  if enters < leaves { Stay { enters, leaves } } else { none }
}

fn draw(next: Stay?) {
  @current.is_shown = next is not none
  if next is some(drawn) {
    @current.marks = Range { low: drawn.enters, high: drawn.leaves }
  }
}

pub fn go_back_to(before: Sketch) { @current = before }

pub fn submit() {
  if @grip is none and @stay is some(stay) and show.send(stay) { @current.is_shown = false }
}

pub fn suggest() {
  if not show.game.person_may_send() { return }
  if show.game.cast.puzzle is not none {
    show.advise()
    draw(if show.advice is :wins(:send(stay)) { stay } else { none })
    return
  }

  var rng = show.fresh_rng()
  draw(Ringmaster.sly.choose(show.game.parade, edit rng))
}

pub fn rub_out() {
  @grip = none
  @current.is_shown = false
}

fn press(pointer: PointerEvent) {
  // A second finger is ignored, but a pointer whose release was never heard may begin again.
  if pointer.button != 0 or (@grip is some(held) and held.pointer != pointer.id) { return }
  @grip = Grip { pointer: pointer.id, anchor: minute_under(pointer), replaced: @without_drag }
  stretch(pointer)
}

fn grip_of(pointer: PointerEvent) -> Grip? {
  if @grip?.pointer == pointer.id { @grip } else { none }
}

fn stretch(pointer: PointerEvent) {
  anchor = grip_of(pointer)?.anchor else return
  minute = minute_under(pointer)
  draw(stay_between(min(anchor, minute), max(anchor, minute) + 1))
}

// A finger is too blunt to be trusted with a move that can't be undone, so it only sketches.
fn release(pointer: PointerEvent) {
  if grip_of(pointer) is none { return }
  @grip = none
  if not pointer.touch and -reach <= pointer.y <= pointer.height + reach { submit() }
}

fn call_off_drag() {
  @current = @without_drag
  @grip = none
}

// Lies over the whole chart, and takes the drags. It stays while the page is painting, so that
// a quick ringmaster can begin the next stay.
pub view Pad() {
  <svg
    class="pad"
    viewBox="0 0 {show_minutes} 1"
    preserveAspectRatio="none"
    aria-hidden="true"
    on.pointerdown={press(event)}
    // A double click's second press may have been meant for a control that has just gone. Only
    // mousedown, which follows pointerdown, says which press this is.
    on.mousedown={if event.click_count > 1 { call_off_drag() }}
    on.pointermove={stretch(event)}
    on.pointerup={release(event)}
    on.pointercancel={if grip_of(event) is not none { call_off_drag() }}
  >
    for minute in 0..show_minutes { <rect x={minute} width="1" height="1"/> }
  </svg>
}

// Stands beside Handles, whose thumbs have the same names for a screen reader.
pub view HandleLabels() {
  <div class="handle-labels" aria-hidden="true"><span>"Enters"</span><span>"Leaves"</span></div>
}

// Sketches with the keyboard, and makes fine changes on a small screen.
pub view Handles() {
  <div
    class="handles"
    class.idle={not @current.is_shown}
    on.input={@current.is_shown = true}
    on.keydown.enter={
      if event.repeat { return }
      if @current.is_shown { submit() } else { @current.is_shown = true }
    }
  >
    if stay_between(@current.marks.low, @current.marks.high) is some(stay) {
      <Span stay={stay} class="between">""</Span>
    }
    <Slider
      aria-label="The next stay"
      low_label="Enters"
      high_label="Leaves"
      max={show_minutes}
      value={edit @current.marks}
    />
  </div>
}
