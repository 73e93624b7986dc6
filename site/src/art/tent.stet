// The inside of the big top, in a scene that's 1200 wide and 270 high. It runs on past both sides,
// to fill a wide window.
pub view Tent() {
  <defs>
    <radialGradient id="limelight" cx="50%" cy="50%" r="50%">
      <stop offset="0" stop-color="#ffe9a8" stop-opacity="0.62"/>
      <stop offset="1" stop-color="#ffe9a8" stop-opacity="0"/>
    </radialGradient>
  </defs>
  <rect x="-400" width="2000" height="270" fill="#4d1c3c"/>
  for stripe in -5..20 {
    <path d="M{120 + stripe * 64} 0h32L{stripe * 80 + 40} 190h-40Z" fill="#6d2341"/>
  }
  <rect x="-400" y="186" width="2000" height="84" fill="#38193a"/>
  <ellipse cx="600" cy="180" rx="580" ry="240" fill="url(#limelight)"/>
  <Sawdust/>
  for scallop in -8..32 {
    <path
      d="M{scallop * 50} 0v4a25 15 0 0 0 50 0V0Z"
      fill={if scallop % 2 == 0 { "#c9303f" } else { "#fbe9c6" }}
    />
    <circle cx={scallop * 50} cy="13" r="3" fill="#ffd86b"/>
  }
}

view Sawdust() {
  <ellipse cx="600" cy="232" rx="384" ry="58" fill="#efcd8f" stroke="#c9303f" stroke-width="13"/>
  <g fill="none" stroke="#fbe9c6" stroke-width="13" stroke-dasharray="0.7 1.3">
    <ellipse cx="600" cy="232" rx="384" ry="58" pathLength="80"/>
  </g>
  <ellipse cx="600" cy="234" rx="315" ry="38" fill="#f8dfab"/>
}
