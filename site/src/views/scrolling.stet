// A slider jumps to a finger as soon as it comes down, before the browser knows that it's
// scrolling. If the swipe is aslant, the slider may even follow it all through the scroll.

type Touch = lifted | down(fingers: Int) | scrolling

// Undoes whatever a scroll does to the controls inside it, by handing back the `state` that they
// had before the first finger came down.
pub view ScrollGuard<T: Copy + Owned>(state: T, children: view(), on.restore: T) {
  var touch = Touch.lifted
  var before = state

  fn begin(next: Touch) {
    @touch = next
    @before = state
  }

  fn press(pointer: PointerEvent) {
    if not (pointer.touch or pointer.pen) {
      @touch = :lifted
    } else if @touch is :down(fingers) {
      @touch = :down(fingers + 1)
    } else {
      begin(:down(1))
    }
  }

  fn release() {
    @touch = if @touch is :down(fingers) and fingers > 1 { :down(fingers - 1) } else { :lifted }
  }

  fn scroll() {
    if @touch == :lifted { return }
    @touch = :scrolling
    on.restore(@before)
  }

  fn stop_scrolling() {
    if @touch == :scrolling { @touch = :lifted }
  }

  <div
    on.pointerdown={press(event)}
    on.pointerup={release()}
    on.pointercancel={scroll()}
    on.input={if @touch == :scrolling { on.restore(@before) }}
    // During a scroll there are no pointer events, even for a finger that joins it.
    on.touchstart={if @touch == :lifted { begin(:scrolling) }}
    on.touchend={stop_scrolling()}
    on.touchcancel={stop_scrolling()}
    // A pen may have no touch events to say that its scroll is over.
    on.keydown={stop_scrolling()}
  >
    children()
  </div>
}
