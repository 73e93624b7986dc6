import ../ribbons { Ribbon }

// With no ribbon, this is the empty place where one would hang.
pub view Rosette(ribbon: Ribbon?) {
  <svg class="rosette ribbon-{ribbon?.name else "none"}" viewBox="0 0 40 52" aria-hidden="true">
    <path class="tails" d="M13 26 7 48l7-3 4 6 4-22ZM27 26l6 22-7-3-4 6-4-22Z"/>
    for pleat in 0..12 {
      <circle class="pleat" cx="20" cy="6" r="4.6" transform="rotate({pleat * 30} 20 19)"/>
    }
    <circle class="face" cx="20" cy="19" r="11"/>
    <path class="tails" d="M20 12l2 4.6 5 .4-3.8 3.3 1.2 4.9L20 22.6l-4.4 2.6 1.2-4.9L13 17l5-.4Z"/>
  </svg>
}
