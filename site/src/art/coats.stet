// The seven patterns, as SVG tiles that any shape on the page can be filled with.
import ../rules/pattern { Pattern }

const star = "M0-6 1.8-2 6-1.8 2.8 1 3.8 5.2 0 3-3.8 5.2-2.8 1-6-1.8-1.8-2Z"
const heart = "M0 5C-9-1-4-8 0-3 4-8 9-1 0 5Z"
const moon = "M2-5.5A5.8 5.8 0 1 0 5.5 2.5 5 5 0 0 1 2-5.5Z"

// The page draws this once.
pub view CoatTiles() {
  <svg class="tiles" aria-hidden="true">
    <defs>
      for pattern in Pattern.all {
        <pattern id="coat-{pattern.name}" width="28" height="28" patternUnits="userSpaceOnUse">
          <Tile pattern={pattern}/>
        </pattern>
      }
    </defs>
  </svg>
}

view Tile(pattern: Pattern) {
  match pattern {
    :dapple => {
      <rect width="28" height="28" fill="#8496ab"/>
      <g fill="#e9eef4">
        <circle cx="7" cy="7" r="4.6"/>
        <circle cx="21" cy="20" r="5"/>
        <circle cx="20" cy="6" r="2.8"/>
        <circle cx="7" cy="21" r="3"/>
      </g>
    }
    :leopard => {
      <rect width="28" height="28" fill="#f2b63f"/>
      <g fill="#5a3113">
        <ellipse cx="7" cy="8" rx="4.4" ry="3.1" transform="rotate(-25 7 8)"/>
        <ellipse cx="21" cy="21" rx="3.2" ry="4.2" transform="rotate(-30 21 21)"/>
        <circle cx="20" cy="7" r="1.8"/>
        <circle cx="8" cy="21" r="2"/>
      </g>
    }
    :stars => {
      <rect width="28" height="28" fill="#2f62cf"/>
      <Pair shape={star} color="#ffe58a"/>
    }
    :hearts => {
      <rect width="28" height="28" fill="#f9b1c6"/>
      <Pair shape={heart} color="#c81e4d"/>
    }
    :harlequin => {
      <rect width="28" height="28" fill="#11867a"/>
      <path d="M7 0 14 14 7 28 0 14ZM21 0 28 14 21 28 14 14Z" fill="#a8e8cf"/>
    }
    :daisies => {
      <rect width="28" height="28" fill="#e65f2b"/>
      <Daisy at={7}/>
      <Daisy at={21}/>
    }
    :moons => {
      <rect width="28" height="28" fill="#7143b0"/>
      <Pair shape={moon} color="#f1e6ff"/>
    }
  }
}

view Pair(shape: Str, color: Literal) {
  <path d={shape} fill={color} transform="translate(7 7)"/>
  <path d={shape} fill={color} transform="translate(21 21)"/>
}

view Daisy(at: Int) {
  <g transform="translate({at} {at})">
    for petal in 0..5 {
      <circle cy="-3.7" r="2.4" fill="#fff8ec" transform="rotate({petal * 72})"/>
    }
    <circle r="1.9" fill="#f3c14f"/>
  </g>
}

pub fn coat_class(coat: Pattern?) -> Literal {
  match coat {
    some(pattern) => pattern.name
    none => "blank"
  }
}

// Fills whatever box it's in with a pattern.
pub view Swatch(coat: Pattern?) {
  <svg class="swatch coat-{coat_class(coat)}" aria-hidden="true">
    <rect width="100%" height="100%"/>
  </svg>
}
