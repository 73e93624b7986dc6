// Why the script works against every painter: it never goes back on a horse that it has asked for,
// never overfills the ring, and isn't over until all seven patterns are worn.
import ../rules/parade { Horse, Parade }
import ../rules/pattern { Pattern }
import ../rules/stay { Stay, show_minutes }
import ./grand_script {
  Script, act, are_in_a_row, cover, inward, layer, may_go_on, meets_pattern, met, sameness_layer,
  script, splits_at, variety_layer,
}

// Whether the horses are the first ones of the script.
pub spec fn is_on_script(horses: [Horse]) -> Bool {
  opaque
  every i, horse in horses { script(horses).get(i) == some(horse.stay) }
}

// However the script's next horse is painted, the parade is still on script.
pub proof fn stays_on_script(horses: [Horse], next: Horse) {
  require is_on_script(horses), script(horses).get(horses.size) == some(next.stay)
  claim is_on_script(horses + [next])

  act_ignores_the_future(horses, horses + [next], 0, 3, [], 2)
}

// Whether two lists of stays are the same up to this position, including where they end.
spec fn agree(a: [Stay], b: [Stay], last: Int) -> Bool {
  min(a.size, last + 1) == min(b.size, last + 1)
    and every i in 0..min(a.size, last + 1) { a[i] == b[i] }
}

// What an act asks for, up to the next horse, depends only on the horses that have been painted.
proof fn act_ignores_the_future(
  now: [Horse],
  later: [Horse],
  sent: Int,
  depth: Int,
  acts: [Stay],
  start: Int,
) {
  require later.starts_with(now), 0 <= sent <= now.size, may_go_on(depth, acts, start)
  decreases (depth, 4 - acts.size)

  spec a = act(now, sent, depth, acts, start)
  spec b = act(later, sent, depth, acts, start)
  claim agree(a.stays, b.stays, now.size - sent)
  claim sent + a.stays.size > now.size or a == b

  if depth == 1 { return }
  act_ignores_the_future(now, later, sent, depth - 1, [], start)
  part = act(now, sent, depth - 1, [], start)
  (row, then) = (acts + [part.span], sent + part.stays.size)
  if then > now.size { return }
  layer_ignores_the_future(now, later, then, row, 3 * depth - 2)
  if layer(now, then, row, 3 * depth - 2).size > 0 { return }
  act_ignores_the_future(now, later, then, depth, row, part.span.leaves + 1)
}

proof fn layer_ignores_the_future(
  now: [Horse],
  later: [Horse],
  sent: Int,
  acts: [Stay],
  goal: Int,
) {
  require later.starts_with(now), 0 <= sent <= now.size, are_in_a_row(acts), acts.size > 0
  claim agree(layer(now, sent, acts, goal), layer(later, sent, acts, goal), now.size - sent)

  prove every count in 0..=now.size {
    every stay: Stay { met(now, count, stay) == met(later, count, stay) }
  } by {
    met_ignores_the_future(now, later, count, stay)
  }
}

proof fn met_ignores_the_future(now: [Horse], later: [Horse], sent: Int, stay: Stay) {
  require later.starts_with(now), sent <= now.size
  claim met(now, sent, stay) == met(later, sent, stay)
}

// There's always room for the script's next horse.
pub proof fn the_script_has_room(parade: Parade, next: Stay) {
  require is_on_script(parade.horses), parade.waiting is none
  require script(parade.horses).get(parade.horses.size) == some(next)
  claim every minute in next.enters..next.leaves { parade.crowd(minute) < 3 } by {
    act_keeps_to_its_depth(parade.horses, 0, 3, [], 2, minute)
    crowd_so_far(parade.horses, script(parade.horses), parade.horses.size, minute)
    count_join(
      script(parade.horses)[..parade.horses.size],
      script(parade.horses)[parade.horses.size..],
      stay => stay.includes(minute),
    )
  }
}

spec fn crowd(stays: [Stay], minute: Int) -> Int { stays.count(stay => stay.includes(minute)) }

proof fn crowd_so_far(horses: [Horse], stays: [Stay], sent: Int, minute: Int) {
  require 0 <= sent <= horses.size, every i, horse in horses { stays.get(i) == some(horse.stay) }
  require sent <= stays.size
  claim horses[..sent].count(horse => horse.stay.includes(minute)) == crowd(stays[..sent], minute)

  if sent > 0 { crowd_so_far(horses, stays, sent - 1, minute) }
}

// A layer puts one horse over each act, two in a gap, and none outside the row.
spec fn layer_depth(acts: [Stay], minute: Int) -> Int {
  if acts.size == 0 or minute < acts[0].enters { return 0 }
  if acts.any(part => part.includes(minute)) { 1 } else { 2 }
}

// The rest of an act has at most `depth` horses at once, and only its layer reaches back.
proof fn act_keeps_to_its_depth(
  horses: [Horse],
  sent: Int,
  depth: Int,
  acts: [Stay],
  start: Int,
  minute: Int,
) {
  require may_go_on(depth, acts, start)
  decreases (depth, 4 - acts.size)

  spec whole = act(horses, sent, depth, acts, start)
  claim crowd(whole.stays, minute)
    <= if minute >= whole.span.leaves {
      0
    } else if minute >= start {
      depth
    } else {
      layer_depth(acts, minute)
    }

  if depth == 1 { return }
  act_keeps_to_its_depth(horses, sent, depth - 1, [], start, minute)
  part = act(horses, sent, depth - 1, [], start)
  (row, then) = (acts + [part.span], sent + part.stays.size)
  layer_is_thin(horses, then, row, 3 * depth - 2, minute)
  if layer(horses, then, row, 3 * depth - 2).size > 0 { return }
  act_keeps_to_its_depth(horses, then, depth, row, part.span.leaves + 1, minute)
}

proof fn layer_is_thin(horses: [Horse], sent: Int, acts: [Stay], goal: Int, minute: Int) {
  require are_in_a_row(acts), acts.size > 0
  claim crowd(layer(horses, sent, acts, goal), minute)
    <= if minute >= acts[acts.size - 1].leaves { 0 } else { layer_depth(acts, minute) }
}

// When the script has no horse left, every pattern is worn.
pub proof fn the_script_forces_seven(parade: Parade) {
  require is_on_script(parade.horses), script(parade.horses).size <= parade.horses.size
  claim every pattern: Pattern { parade.is_worn(pattern) }

  act_reaches_its_goal(parade, 0, 3, [], 2)
}

// Whether these stays are those of the horses that come after the first `sent`.
spec fn were_sent(horses: [Horse], sent: Int, stays: [Stay]) -> Bool {
  0 <= sent
    and sent + stays.size <= horses.size
    and every i, stay in stays { horses[sent + i].stay == stay }
}

spec fn each_meets(horses: [Horse], sent: Int, acts: [Stay], patterns: Int) -> Bool {
  every part in acts { met(horses, sent, part) >= patterns }
}

// An act of depth 1, 2 or 3 that's played to its end has at least 1, 4 or 7 patterns.
proof fn act_reaches_its_goal(parade: Parade, sent: Int, depth: Int, acts: [Stay], start: Int) {
  require may_go_on(depth, acts, start), each_meets(parade.horses, sent, acts, 3 * depth - 5)
  require were_sent(parade.horses, sent, act(parade.horses, sent, depth, acts, start).stays)
  decreases (depth, 4 - acts.size)

  spec whole = act(parade.horses, sent, depth, acts, start)
  claim met(parade.horses, sent + whole.stays.size, whole.span) >= 3 * depth - 2

  horses = parade.horses
  if depth == 1 { return }

  part = act(horses, sent, depth - 1, [], start)
  (row, then) = (acts + [part.span], sent + part.stays.size)
  act_reaches_its_goal(parade, sent, depth - 1, [], start)
  prove every earlier in acts { met(horses, then, earlier) >= 3 * depth - 5 } by {
    meets_no_fewer(horses, sent, earlier, then, earlier)
  }

  if layer(horses, then, row, 3 * depth - 2).size > 0 {
    layer_reaches_the_goal(parade, then, row, 3 * depth - 2)
  } else {
    act_reaches_its_goal(parade, then, depth, row, part.span.leaves + 1)
  }
}

// The last horse of a layer meets one pattern short of the goal, and has to wear another.
proof fn layer_reaches_the_goal(parade: Parade, sent: Int, acts: [Stay], goal: Int) {
  require are_in_a_row(acts), acts.size > 0, each_meets(parade.horses, sent, acts, goal - 3)
  require layer(parade.horses, sent, acts, goal).size > 0
  require were_sent(parade.horses, sent, layer(parade.horses, sent, acts, goal))

  spec stays = layer(parade.horses, sent, acts, goal)
  claim met(parade.horses, sent + stays.size, cover(acts, 0, acts.size - 1)) >= goal

  if variety_layer(parade.horses, sent, acts, goal).size > 0 {
    variety_corners_the_painter(parade, sent, acts, goal)
  } else {
    sameness_corners_the_painter(parade, sent, acts, goal)
  }

  last_horse_adds_one(parade, sent + stays.size - 1, cover(acts, 0, acts.size - 1))
}

// Whether the last of these stays lies within the row, and meets one pattern short of the goal.
spec fn corners(horses: [Horse], sent: Int, stays: [Stay], row: Stay, goal: Int) -> Bool {
  stays.last() is some(last)
    and is_within(last, row)
    and met(horses, sent + stays.size - 1, last) >= goal - 1
}

proof fn variety_corners_the_painter(parade: Parade, sent: Int, acts: [Stay], goal: Int) {
  require are_in_a_row(acts), acts.size > 0, variety_layer(parade.horses, sent, acts, goal).size > 0
  require were_sent(parade.horses, sent, variety_layer(parade.horses, sent, acts, goal))

  spec stays = variety_layer(parade.horses, sent, acts, goal)
  spec row = cover(acts, 0, acts.size - 1)
  claim corners(parade.horses, sent, stays, row, goal)

  if stays.size == 2 { brings_a_new_pattern(parade, sent, stays[1], row) }
}

proof fn sameness_corners_the_painter(parade: Parade, sent: Int, acts: [Stay], goal: Int) {
  require are_in_a_row(acts), acts.size == 4, each_meets(parade.horses, sent, acts, goal - 3)
  require not splits_at(parade.horses, sent, acts, goal, 2)
  require were_sent(parade.horses, sent, sameness_layer(parade.horses, sent, acts, goal))

  spec stays = sameness_layer(parade.horses, sent, acts, goal)
  claim corners(parade.horses, sent, stays, cover(acts, 0, 3), goal)

  horses = parade.horses
  (a, b, c, d) = inward(horses, sent, acts, goal)
  (bb, cc) = (cover(acts, b, b), cover(acts, c, c))
  (ab, bc, bd, cd) = (cover(acts, a, b), cover(acts, b, c), cover(acts, b, d), cover(acts, c, d))

  // Acts a and b are alike, so the horse over a brings a new pattern to b.
  meets_no_fewer(horses, sent, acts[0], sent, cover(acts, 0, 1))
  meets_no_fewer(horses, sent, acts[a], sent, stays[0])
  meets_no_fewer(horses, sent, acts[b], sent, bb)
  brings_a_new_pattern(parade, sent, bb, ab)
  prove met(horses, sent + 1, bb) >= goal - 2
  if met(horses, sent + 1, bd) >= goal - 1 { return }

  // The horse over c and d may bring it another.
  if met(horses, sent + 1, cd) >= goal - 2 {
    brings_a_new_pattern(parade, sent + 1, bb, bd)
    return
  }

  // Otherwise c and d are alike too, so the horse over d brings a new pattern to c.
  meets_no_fewer(horses, sent, acts[d], sent + 1, stays[1])
  meets_no_fewer(horses, sent, acts[c], sent + 1, cc)
  brings_a_new_pattern(parade, sent + 1, cc, cd)
  prove met(horses, sent + 2, cc) >= goal - 2
  if met(horses, sent + 2, bc) >= goal - 1 { return }

  // And the one over b brings it another.
  meets_no_fewer(horses, sent + 1, bb, sent + 2, bb)
  brings_a_new_pattern(parade, sent + 2, cc, bc)
}

spec fn is_within(inner: Stay, outer: Stay) -> Bool {
  outer.enters <= inner.enters and inner.leaves <= outer.leaves
}

// A longer stay, or a later look, meets all the same patterns. If it meets no more, it meets no
// others.
proof fn meets_no_fewer(horses: [Horse], sent: Int, inner: Stay, later: Int, outer: Stay) {
  require sent <= later, is_within(inner, outer)
  claim met(horses, sent, inner) <= met(horses, later, outer)
  claim met(horses, sent, inner) < met(horses, later, outer) or every pattern: Pattern {
    meets_pattern(horses, sent, inner, pattern) == meets_pattern(horses, later, outer, pattern)
  }
}

// A horse that meets all the patterns in a stretch of the show wears one that's new to it. So any
// neighbor within that stretch then meets one more.
proof fn brings_a_new_pattern(parade: Parade, at: Int, neighbor: Stay, stretch: Stay) {
  require 0 <= at < parade.horses.size, parade.horses[at].stay.meets(neighbor)
  require is_within(parade.horses[at].stay, stretch), is_within(neighbor, stretch)
  require met(parade.horses, at, stretch) <= met(parade.horses, at, parade.horses[at].stay)
  claim met(parade.horses, at + 1, neighbor) > met(parade.horses, at, neighbor)

  (horses, horse) = (parade.horses, parade.horses[at])
  meets_no_fewer(horses, at, horse.stay, at, stretch)

  // The horse's pattern differs from all that it meets, and so from all that its neighbor does.
  prove not meets_pattern(horses, at, neighbor, horse.pattern)
  meets_no_fewer(horses, at, neighbor, at + 1, neighbor)
}

// Once a horse is painted, the row that it's in has more patterns than that horse met.
proof fn last_horse_adds_one(parade: Parade, at: Int, row: Stay) {
  require 0 <= at < parade.horses.size, is_within(parade.horses[at].stay, row)

  spec stay = parade.horses[at].stay
  claim met(parade.horses, at + 1, row) > met(parade.horses, at, stay) >= 0

  brings_a_new_pattern(parade, at, stay, stay)
}
