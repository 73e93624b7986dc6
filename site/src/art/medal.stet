import ../stars { Star }

// With no star, this is the empty place where one would be.
pub view Medal(star: Star?) {
  <svg class="medal star-{star?.name else "none"}" viewBox="0 0 40 40" aria-hidden="true">
    <path d="M20 3l5.2 11.4L37.6 15.8 28.4 24.2 30.9 36.5 20 30.3 9.1 36.5l2.5-12.3L2.4 15.8l12.4-1.4Z"/>
  </svg>
}
