// The controls for looking back over a finished parade.
import icons { Icon }
import ../finale
import ../rules/stay { Stay, show_minutes }
import ./timeline { Span, minute_under }

// Lies over the chart. Pointing at a minute shows it in the ring. While the parade is running that
// takes a click, since a finger that comes down may only be scrolling.
pub view Review() {
  <Span stay={Stay { enters: finale.minute, leaves: finale.minute + 1 }} class="playhead">""</Span>
  <svg
    class="lens"
    viewBox="0 0 {show_minutes} 1"
    preserveAspectRatio="none"
    role="presentation"
    on.click={finale.look_at(minute_under(event))}
    on.pointermove={if finale.is_resting { finale.look_at(minute_under(event)) }}
  ></svg>
  <div class="controls">
    <div class="segmented" role="group" aria-label="Painting">
      <button aria-pressed={not finale.shows_hindsight} on.click={finale.compare(false)}>
        "As painted"
      </button>
      <button aria-pressed={finale.shows_hindsight} on.click={finale.compare(true)}>
        "With hindsight"
      </button>
    </div>
    <button class="ghost small" aria-label="Replay" on.click={finale.start_repainting()}>
      <Icon name={icons.play}/>
      <span class="wide-only">"Replay"</span>
    </button>
  </div>
}

pub view Scrubber() {
  <input
    class="scrubber"
    type="range"
    aria-label="Minute in the ring"
    min="0"
    max={show_minutes - 1}
    value={finale.minute}
    on.input={finale.look_at(value)}
  />
}
