// The people. Each is one of two costumes, with a few features of their own and colors from CSS.
import ../cast { Player }
import ../players/painters { Painter }
import ../players/ringmasters { Ringmaster }

type Feature = plain | long_hair | moustache | beard

// The page's own players have looks, and so does whoever is at the keyboard.
pub table Look | is_painter: Bool | feature: Feature {
  ringmaster   | false            | :plain
  carefree     | false            | :plain
  sly          | false            | :long_hair
  grand        | false            | :moustache
  tin_master   | false            | :moustache
  tin_painter  | true             | :moustache
  painter      | true             | :plain
  whimsical    | true             | :plain
  hasty        | true             | :long_hair
  careful      | true             | :beard
}

pub table ringmaster_look(player: Player<Ringmaster>) -> Look {
  :person               => :ringmaster
  :automaton            => :tin_master
  :character(:carefree) => :carefree
  :character(:sly)      => :sly
  :character(:grand)    => :grand
}

pub table painter_look(player: Player<Painter>) -> Look {
  :person                => :painter
  :automaton             => :tin_painter
  :character(:whimsical) => :whimsical
  :character(:hasty)     => :hasty
  :character(:careful)   => :careful
}

pub view Figure(look: Look) {
  <svg class="figure look-{look.name}" viewBox="0 0 120 170" aria-hidden="true">
    <path class="white" d="M47 120h11v30H47ZM62 120h11v30H62Z"/>
    <path fill="#8a5433" d="M47 146h11v16H40q0-6 7-7ZM62 146h11v9q7 1 7 7H62Z"/>
    if look.is_painter { <Smock/> } else { <Tailcoat/> }
    <Head look={look}/>
  </svg>
}

pub view Portrait(look: Look) {
  <svg class="portrait look-{look.name}" viewBox="22 6 76 76" aria-hidden="true">
    if look.is_painter { <Smock/> } else { <Tailcoat/> }
    <Head look={look}/>
  </svg>
}

view Tailcoat() {
  <path class="coat" d="M44 76Q28 88 26 100L42 112 46 104 38 98 48 88Z"/>
  <g class="arm">
    <path d="M99 68 112 30" stroke="#fff1cf" stroke-width="3"/>
    <circle class="brass" cx="112" cy="29" r="4"/>
    <path class="coat" d="M74 76 88 82 95 68 104 72Q97 96 88 95L74 90Z"/>
    <circle class="white" cx="100" cy="67" r="6"/>
  </g>
  <path class="white" d="M46 74h28v50H46Z"/>
  <path class="coat" d="M54 72Q42 72 41 84L36 142Q52 132 59 104Z"/>
  <path class="coat" d="M66 72Q78 72 79 84L84 142Q68 132 61 104Z"/>
  <path class="brass" d="M60 78 51 73v10ZM60 78 69 73v10Z"/>
  for y in [94, 104] {
    <circle class="brass" cx="50" cy={y} r="2.4"/>
    <circle class="brass" cx="70" cy={y} r="2.4"/>
  }
}

view Smock() {
  <g class="arm">
    <path d="M20 70 11 40" stroke="#e0b06a" stroke-width="4"/>
    <path fill="#f9b1c6" d="M7 42Q1 32 7 21 18 30 15 40Z"/>
    <path class="coat" d="M46 76 32 82 25 68 16 72Q23 96 32 95L46 90Z"/>
    <circle class="skin" cx="20" cy="67" r="6"/>
  </g>
  <path class="coat" d="M50 72Q41 74 40 86L35 132Q60 140 85 132L80 86Q79 74 70 72Z"/>
  <path class="white" d="M50 72Q50 86 60 78 70 86 70 72Z"/>
  <path class="coat" d="M76 78Q90 86 94 102L84 106 74 90"/>
  <ellipse cx="90" cy="108" rx="22" ry="12" fill="#e0b06a"/>
  <g stroke="none">
    <circle cx="78" cy="108" r="3.6" fill="#2f62cf"/>
    <circle cx="87" cy="103" r="3.6" fill="#c81e4d"/>
    <circle cx="97" cy="104" r="3.6" fill="#11867a"/>
    <circle cx="102" cy="111" r="3.6" fill="#fff8ec"/>
    <circle cx="50" cy="118" r="3.5" fill="#f2b63f"/>
    <circle cx="56" cy="101" r="2.5" fill="#f9b1c6"/>
  </g>
}

view Head(look: Look) {
  if look.feature == :long_hair {
    <path class="locks" d="M42 40Q28 62 36 76h48Q92 62 78 40Z"/>
  } else {
    <ellipse class="locks" cx="60" cy="48" rx="21" ry="12"/>
  }
  <circle class="skin" cx="60" cy="54" r="18"/>
  if look.feature == :beard {
    <path class="locks" d="M42 56Q42 82 60 88 78 82 78 56 60 66 42 56Z"/>
  }
  <g stroke="none">
    <circle class="dark" cx="53" cy="52" r="2.1"/>
    <circle class="dark" cx="67" cy="52" r="2.1"/>
    <circle class="cheek" cx="48" cy="58" r="3"/>
    <circle class="cheek" cx="72" cy="58" r="3"/>
  </g>
  <path d="M55 64q5 4 10 0" fill="none"/>
  if look.feature == :moustache {
    <path
      class="dark"
      d="M60 58Q52 56 48 60 43 62 41 56 41 68 60 60 79 68 79 56 77 62 72 60 68 56 60 58Z"
      stroke-width="1"
    />
  }
  if look.is_painter {
    <path class="hat" d="M62 24V18M41 42Q30 36 42 28 62 18 80 29 92 40 78 42 60 36 41 42Z"/>
  } else {
    <path class="hat" d="M46 38 43 10h34l-3 28Z"/>
    <path class="brass" d="M45 30h30l-1 8H46Z"/>
    <rect class="hat" x="35" y="37" width="50" height="6" rx="3"/>
  }
}
