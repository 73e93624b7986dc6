// Why the script works against every painter: it never goes back on a horse that it has asked for,
// never overfills the ring, and isn't over until all seven patterns are worn.
import ../rules/parade { Horse, Parade }
import ../rules/pattern { Pattern }
import ../rules/stay { Stay, show_minutes }
import ./grand_script {
  Script, act, are_in_a_row, cover, inward, layer, may_go_on, meets_pattern, met, sameness_layer,
  script, splits_at, variety_layer,
}

// Whether the horses are the first ones of the script.
pub spec fn is_on_script(horses: [Horse]) -> Bool {
  opaque
  every i, horse in horses { script(horses).get(i) == some(horse.stay) }
}

// However the script's next horse is painted, the parade is still on script.
pub proof fn stays_on_script(horses: [Horse], next: Horse) {
  require is_on_script(horses), script(horses).get(horses.size) == some(next.stay)
  claim is_on_script(horses + [next])

  act_ignores_the_future(horses, horses + [next], 0, 3, [], 2)
}

// Whether two lists of stays are the same up to this position, including where they end.
spec fn agree(a: [Stay], b: [Stay], last: Int) -> Bool {
  min(a.size, last + 1) == min(b.size, last + 1)
    and every i in 0..min(a.size, last + 1) { a[i] == b[i] }
}

proof fn act_ignores_the_future(
  now: [Horse],
  later: [Horse],
  sent: Int,
  depth: Int,
  acts: [Stay],
  start: Int,
) {
  require later.starts_with(now), 0 <= sent <= now.size, may_go_on(depth, acts, start)
  decreases (depth, 4 - acts.size)

  spec a = act(now, sent, depth, acts, start)
  spec b = act(later, sent, depth, acts, start)
  claim agree(a.stays, b.stays, now.size - sent)
  claim sent + a.stays.size > now.size or a == b

  unfold act(now, sent, depth, acts, start)
  unfold act(later, sent, depth, acts, start)
  if depth == 1 { return }
  act_ignores_the_future(now, later, sent, depth - 1, [], start)
  part = act(now, sent, depth - 1, [], start)
  (row, then) = (acts + [part.span], sent + part.stays.size)
  if then > now.size { return }
  layer_ignores_the_future(now, later, then, row, 3 * depth - 2)
  if layer(now, then, row, 3 * depth - 2).size > 0 { return }
  act_ignores_the_future(now, later, then, depth, row, part.span.leaves + 1)
}

proof fn layer_ignores_the_future(
  now: [Horse],
  later: [Horse],
  sent: Int,
  acts: [Stay],
  goal: Int,
) {
  require later.starts_with(now), 0 <= sent <= now.size, are_in_a_row(acts), acts.size > 0
  claim agree(layer(now, sent, acts, goal), layer(later, sent, acts, goal), now.size - sent)

  prove every count in 0..=now.size {
    every stay: Stay { met(now, count, stay) == met(later, count, stay) }
  } by {
    met_ignores_the_future(now, later, count, stay)
  }
}

proof fn met_ignores_the_future(now: [Horse], later: [Horse], sent: Int, stay: Stay) {
  require later.starts_with(now), sent <= now.size
  claim met(now, sent, stay) == met(later, sent, stay)

  prove every pattern: Pattern {
    meets_pattern(now, sent, stay, pattern) == meets_pattern(later, sent, stay, pattern)
  }
}

// There's always room for the script's next horse.
pub proof fn the_script_has_room(parade: Parade, next: Stay) {
  require is_on_script(parade.horses), parade.waiting is none
  require script(parade.horses).get(parade.horses.size) == some(next)
  claim every minute in next.enters..next.leaves { parade.crowd(minute) < 3 } by {
    act_keeps_to_its_depth(parade.horses, 0, 3, [], 2, minute)
    crowd_so_far(parade.horses, script(parade.horses), parade.horses.size, minute)
    count_join(
      script(parade.horses)[..parade.horses.size],
      script(parade.horses)[parade.horses.size..],
      stay => stay.includes(minute),
    )
  }
}

spec fn crowd(stays: [Stay], minute: Int) -> Int { stays.count(stay => stay.includes(minute)) }

proof fn crowd_so_far(horses: [Horse], stays: [Stay], sent: Int, minute: Int) {
  require 0 <= sent <= horses.size, every i, horse in horses { stays.get(i) == some(horse.stay) }
  require sent <= stays.size
  claim horses[..sent].count(horse => horse.stay.includes(minute)) == crowd(stays[..sent], minute)

  if sent > 0 { crowd_so_far(horses, stays, sent - 1, minute) }
}

// A layer puts one horse over each act, two in a gap, and none outside the row.
spec fn layer_depth(acts: [Stay], minute: Int) -> Int {
  if acts.size == 0 or minute < acts[0].enters { return 0 }
  if acts.any(part => part.includes(minute)) { 1 } else { 2 }
}

proof fn act_keeps_to_its_depth(
  horses: [Horse],
  sent: Int,
  depth: Int,
  acts: [Stay],
  start: Int,
  minute: Int,
) {
  require may_go_on(depth, acts, start)
  decreases (depth, 4 - acts.size)

  spec whole = act(horses, sent, depth, acts, start)
  claim crowd(whole.stays, minute)
    <= if minute >= whole.span.leaves {
      0
    } else if minute >= start {
      depth
    } else {
      layer_depth(acts, minute)
    }

  unfold act(horses, sent, depth, acts, start)
  if depth == 1 { return }
  act_keeps_to_its_depth(horses, sent, depth - 1, [], start, minute)
  part = act(horses, sent, depth - 1, [], start)
  (row, then) = (acts + [part.span], sent + part.stays.size)
  layer_is_thin(horses, then, row, 3 * depth - 2, minute)
  if layer(horses, then, row, 3 * depth - 2).size > 0 { return }
  act_keeps_to_its_depth(horses, then, depth, row, part.span.leaves + 1, minute)
}

proof fn layer_is_thin(horses: [Horse], sent: Int, acts: [Stay], goal: Int, minute: Int) {
  require are_in_a_row(acts), acts.size > 0
  claim crowd(layer(horses, sent, acts, goal), minute)
    <= if minute >= acts[acts.size - 1].leaves { 0 } else { layer_depth(acts, minute) }
}
