// What a gesture can undo, and when. A press changes the sketch or the finale's minute at once,
// before the browser knows what kind of gesture it begins, so some have to be taken back. A move
// never is.
//
// - A scroll that begins on the chart or its sliders puts back the sketch and the finale's
//   viewpoint, as they were before the first finger came down. That's `UndoScrolls`, below.
// - A drag across the chart puts back the sketch that it replaced, if the browser cancels it or it
//   turns out to be a double click's second press. That's `call_off_drag`, in sketch.stet.
// - A finger's drag that turns into a scroll does both. The scroll's comes second, so it prevails.
// - Escape puts nothing back. It drops the drag, and hides the sketch.
import ../finale { Viewpoint }
import ./sketch { Sketch }

// All that a scroll can disturb.
data Checkpoint { sketch: Sketch, viewpoint: Viewpoint }

fn checkpoint() -> Checkpoint {
  Checkpoint { sketch: sketch.without_drag, viewpoint: finale.viewpoint }
}

fn go_back_to(before: Checkpoint) {
  sketch.go_back_to(before.sketch)

  // A look at another minute brings the finale to rest. If it's still running then it has had none,
  // and going back would only rewind it.
  if finale.is_resting { finale.go_back_to(before.viewpoint) }
}

// A pen counts as a finger, and a mouse doesn't.
type Touch =
  // No finger is down, and there's nothing to undo.
  | lifted
  // Fingers are down, and may yet tap, drag or scroll. What they do stands unless they scroll.
  | undecided(fingers: Int)
  // The browser has taken them for a scroll, so whatever they do is undone until one lifts.
  | scrolling

// Lies around the chart and its sliders.
pub view UndoScrolls(children: view()) {
  var touch = Touch.lifted
  var before = checkpoint()

  fn begin(next: Touch) {
    @touch = next
    @before = checkpoint()
  }

  fn press(pointer: PointerEvent) {
    if not (pointer.touch or pointer.pen) {
      @touch = :lifted
    } else if @touch is :undecided(fingers) {
      @touch = :undecided(fingers + 1)
    } else {
      begin(:undecided(1))
    }
  }

  fn release() {
    @touch = match @touch {
      :undecided(fingers) if fingers > 1 => :undecided(fingers - 1)
      else => :lifted
    }
  }

  fn start_scrolling() {
    if @touch == :lifted { return }
    @touch = :scrolling
    go_back_to(@before)
  }

  fn stop_scrolling() {
    if @touch == :scrolling { @touch = :lifted }
  }

  <div
    on.pointerdown={press(event)}
    on.pointerup={release()}
    // The browser says that it's scrolling by canceling the pointer.
    on.pointercancel={start_scrolling()}
    // If the swipe is aslant, a slider may follow the finger all through the scroll.
    on.input={if @touch == :scrolling { go_back_to(@before) }}
    // During a scroll there are no pointer events, even for a finger that joins it.
    on.touchstart={if @touch == :lifted { begin(:scrolling) }}
    on.touchend={stop_scrolling()}
    on.touchcancel={stop_scrolling()}
    // A pen may have no touch events to say that its scroll is over.
    on.keydown={stop_scrolling()}
  >
    children()
  </div>
}
