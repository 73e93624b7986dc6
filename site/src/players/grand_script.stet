// The grand plan as a script: the list of all the stays that it asks for. grand_plan.stet is proved
// to follow this, so a change to the plan has to be made in both. None of it is built.
import ../rules/parade { Horse }
import ../rules/pattern { Pattern }
import ../rules/stay { Stay, show_minutes }

// The stays that an act asks for, in order, and the time that it takes.
pub spec data Script { stays: List<Stay>, span: Stay }

// Whether this stay meets one of the first `sent` horses that wears this pattern.
pub spec fn meets_pattern(horses: [Horse], sent: Int, stay: Stay, pattern: Pattern) -> Bool {
  any i, horse in horses {
    i < sent and horse.pattern == pattern and horse.stay.meets(stay)
  }
}

pub spec fn met(horses: [Horse], sent: Int, stay: Stay) -> Int {
  opaque
  Pattern.all.count(pattern => meets_pattern(horses, sent, stay, pattern))
}

// Up to four acts, with a minute between each and the next.
pub spec fn are_in_a_row(acts: [Stay]) -> Bool {
  acts.size <= 4
    and (acts.size < 2 or acts[1].enters == acts[0].leaves + 1)
    and (acts.size < 3 or acts[2].enters == acts[1].leaves + 1)
    and (acts.size < 4 or acts[3].enters == acts[2].leaves + 1)
}

// The acts from one position to another, with the gaps on either side of them.
pub spec fn cover(acts: [Stay], from: Int, to: Int) -> Stay {
  require are_in_a_row(acts), 0 <= from < acts.size, 0 <= to < acts.size

  (first, last) = (min(from, to), max(from, to))
  Stay {
    enters: if first == 0 { acts[0].enters } else { acts[first].enters - 1 },
    leaves: if last == acts.size - 1 { acts[last].leaves } else { acts[last].leaves + 1 },
  }
}

// Whether two horses that overlap just before this act are enough to reach the goal.
pub spec fn splits_at(horses: [Horse], sent: Int, acts: [Stay], goal: Int, split: Int) -> Bool {
  require are_in_a_row(acts), split > 0

  split < acts.size
    and met(horses, sent, cover(acts, 0, split - 1)) >= goal - 2
    and met(horses, sent, cover(acts, split, acts.size - 1)) >= goal - 2
}

pub spec fn variety_layer(horses: [Horse], sent: Int, acts: [Stay], goal: Int) -> [Stay] {
  require are_in_a_row(acts), acts.size > 0

  last = acts.size - 1
  if met(horses, sent, cover(acts, 0, last)) >= goal - 1 { return [cover(acts, 0, last)] }
  if splits_at(horses, sent, acts, goal, 1) { return [cover(acts, 0, 0), cover(acts, 1, last)] }
  if splits_at(horses, sent, acts, goal, 2) { return [cover(acts, 0, 1), cover(acts, 2, last)] }
  if splits_at(horses, sent, acts, goal, 3) { return [cover(acts, 0, 2), cover(acts, 3, last)] }
  []
}

// The positions of four acts, from the end at which two are alike.
pub spec fn inward(horses: [Horse], sent: Int, acts: [Stay], goal: Int) -> (Int, Int, Int, Int) {
  require are_in_a_row(acts), acts.size == 4

  if met(horses, sent, cover(acts, 0, 1)) == goal - 3 { (0, 1, 2, 3) } else { (3, 2, 1, 0) }
}

pub spec fn sameness_layer(horses: [Horse], sent: Int, acts: [Stay], goal: Int) -> [Stay] {
  require are_in_a_row(acts), acts.size == 4

  (a, b, c, d) = inward(horses, sent, acts, goal)
  (aa, bb, cc, dd) = (cover(acts, a, a), cover(acts, b, b), cover(acts, c, c), cover(acts, d, d))
  (bc, bd, cd) = (cover(acts, b, c), cover(acts, b, d), cover(acts, c, d))
  if met(horses, sent + 1, bd) >= goal - 1 { return [aa, bd] }
  if met(horses, sent + 1, cd) >= goal - 2 { return [aa, cd, bb] }
  if met(horses, sent + 2, bc) >= goal - 1 { return [aa, dd, bc] }
  [aa, dd, bb, cc]
}

// The horses that go over these acts. There are none if another act is needed first.
pub spec fn layer(horses: [Horse], sent: Int, acts: [Stay], goal: Int) -> [Stay] {
  opaque

  require are_in_a_row(acts), acts.size > 0
  claim result.size <= 4, acts.size < 4 or result.size > 0

  varied = variety_layer(horses, sent, acts, goal)
  if varied.size > 0 or acts.size < 4 { varied } else { sameness_layer(horses, sent, acts, goal) }
}

// The most minutes that the rest of an act can take, once it has this many smaller ones.
pub spec fn minutes_left(depth: Int, done: Int) -> Int {
  if depth == 1 { 1 } else if depth == 2 { 7 - 2 * done } else { 31 - 8 * done }
}

pub spec fn horses_left(depth: Int, done: Int) -> Int {
  if depth == 1 { 1 } else if depth == 2 { 8 - done } else { 36 - 8 * done }
}

// Whether an act that has these smaller ones can go on at `start`, and be over within the show.
pub spec fn may_go_on(depth: Int, acts: [Stay], start: Int) -> Bool {
  1 <= depth <= 3
    and are_in_a_row(acts)
    and acts.size < 4
    and (acts.size == 0 or (depth > 1 and start == acts[acts.size - 1].leaves + 1))
    and 0 <= start
    and start + minutes_left(depth, acts.size) <= show_minutes
}

// The rest of an act that has these smaller ones so far, when `sent` horses have gone before.
pub spec fn act(horses: [Horse], sent: Int, depth: Int, acts: [Stay], start: Int) -> Script {
  opaque

  require may_go_on(depth, acts, start)
  decreases (depth, 4 - acts.size)
  claim result.span.enters == if acts.size == 0 { start } else { acts[0].enters }
  claim start < result.span.leaves <= start + minutes_left(depth, acts.size)
  claim 1 <= result.stays.size <= horses_left(depth, acts.size)

  if depth == 1 {
    lone = Stay { enters: start, leaves: start + 1 }
    return Script { stays: [lone], span: lone }
  }

  part = act(horses, sent, depth - 1, [], start)
  row = acts + [part.span]
  top = layer(horses, sent + part.stays.size, row, 3 * depth - 2)
  if top.size > 0 {
    return Script { stays: part.stays + top, span: cover(row, 0, acts.size) }
  }

  rest = act(horses, sent + part.stays.size, depth, row, part.span.leaves + 1)
  Script { stays: part.stays + rest.stays, span: rest.span }
}

// The whole plan. The stays after the next one depend on answers that haven't been given yet.
pub spec fn script(horses: [Horse]) -> [Stay] {
  claim result.size <= 36

  act(horses, 0, 3, [], 2).stays
}
