// A schedule that forces all seven patterns out of any painter, in at most 36 horses and 31
// minutes. It's Kierstead and Trotter's construction (1981), arranged so that four acts are always
// enough.
//
// An act of depth 1 is a lone horse. An act of depth 2 or 3 is up to four acts of the depth below,
// a minute apart, with one more layer of horses over them. Those overlap one another only in the
// gaps, so the crowd grows by one while the patterns grow by three: from 1 to 4 to 7.
//
// The claims here say that the code follows grand_script.stet. grand_proof.stet shows that it
// works.
import ../rules/parade { Horse, ring_capacity }
import ../rules/pattern { Pattern }
import ../rules/stay { Minute, Stay }
import ./grand_script {
  act, are_in_a_row, cover, layer, may_go_on, meets_pattern, met, sameness_layer, script, splits_at,
  variety_layer,
}
import ./survey { Survey, is_seen }

// Starting here puts the longest schedule in the middle of the show.
const opening_minute = 2

// The plan is written as if it played the whole game. It's run again for each move, against the
// horses that have been painted, and stops with a Cue at the first one that hasn't been sent.
type Replay { horses: [Horse], sent: Size = 0 }
  claim @sent <= @horses.size
  claim every method { @horses == old @horses }

type Cue { stay: Stay }

// Whether a replay has gone past all of these stays.
spec fn has_sent(before: Replay, after: Replay, stays: [Stay]) -> Bool {
  after.sent == before.sent + stays.size
}

// Whether a replay of these stays runs out of horses at this cue.
spec fn stops_at(before: Replay, cue: Cue, stays: [Stay]) -> Bool {
  stays.get(before.horses.size - before.sent) == some(cue.stay)
}

// Returns none when the plan is over. The horses have to be the ones that it asked for.
pub fn next_stay(horses: [Horse]) -> Stay? {
  claim result == script(horses).get(horses.size)
  claim never panics except ["deep recursion"]

  var replay = Replay { horses }
  _ = replay.stage_act(ring_capacity, opening_minute) catch cue { return cue.stay }
  none
}

fn Replay.send(edit self, stay: Stay) {
  if @sent == @horses.size { fail Cue { stay } }
  @sent += 1
}

fn Replay.patterns_met(self, stay: Stay) -> Int {
  claim result == met(@horses, @sent, stay)

  found = Survey(@horses[..@sent]).met_by(stay)
  prove every pattern: Pattern {
    found.has(pattern) == meets_pattern(@horses, @sent, stay, pattern)
  } by {
    meets_in_some_minute(@horses, @sent, stay, pattern)
  }

  found.size()
}

// Forces `3 * depth - 2` patterns, with at most `depth` in the ring. Returns the time that it took.
fn Replay.stage_act(edit self, depth: Int, start: Minute) -> Stay fails Cue {
  proved require may_go_on(depth, [], start)
  spec whole = act(old @horses, old @sent, depth, [], start)
  claim if fails cue { stops_at(old self, cue, whole.stays) }
  claim if succeeds {
    has_sent(old self, self, whole.stays) and result == whole.span
  }

  claim never panics except ["deep recursion"]

  if depth == 1 {
    lone = Stay { enters: start, leaves: start + 1 }
    @send(lone)
    return lone
  }

  var acts = List<Stay>()
  loop {
    spec from = if acts.size == 0 { start } else { acts[acts.size - 1].leaves + 1 }
    spec rest = act(@horses, @sent, depth, acts, from)

    invariant may_go_on(depth, acts, from), @horses == old @horses, @sent >= old @sent
    invariant whole.span == rest.span, whole.stays.size == @sent - old @sent + rest.stays.size
    invariant whole.stays[@sent - old @sent..] == rest.stays

    acts.push(@stage_act(depth - 1, acts.last().map(act => act.leaves + 1) else start))
    if @add_layer(acts, 3 * depth - 2) { return over(acts, 0, acts.size - 1) }
  }
}

// Reaches the goal with a layer of horses over these acts, or returns false if it needs another
// act.
fn Replay.add_layer(edit self, acts: [Stay], goal: Int) -> Bool {
  proved require are_in_a_row(acts), acts.size > 0, 4 <= goal <= 7
  spec stays = layer(old @horses, old @sent, acts, goal)
  claim if fails cue { stops_at(old self, cue, stays) } else { has_sent(old self, self, stays) }
  claim if succeeds { result == (stays.size > 0) }

  if @punish_variety(acts, goal) { return true }
  if acts.size < 4 { return false }
  @punish_sameness(acts, goal)
  true
}

// A stay that covers the acts from one position to another, and the gaps on either side of them.
fn over(acts: [Stay], from: Int, to: Int) -> Stay {
  proved require are_in_a_row(acts), 0 <= from < acts.size, 0 <= to < acts.size
  claim result == cover(acts, from, to)

  (first, last) = (min(from, to), max(from, to))
  Stay {
    enters: if first == 0 { acts[first].enters } else { acts[first - 1].leaves },
    leaves: if last == acts.size - 1 { acts[last].leaves } else { acts[last + 1].enters },
  }
}

// If the acts wear different patterns, one or two long horses may be enough to reach the goal.
fn Replay.punish_variety(edit self, acts: [Stay], goal: Int) -> Bool {
  proved require are_in_a_row(acts), acts.size > 0, 4 <= goal <= 7
  spec stays = variety_layer(old @horses, old @sent, acts, goal)
  claim if fails cue { stops_at(old self, cue, stays) } else { has_sent(old self, self, stays) }
  claim if succeeds { result == (stays.size > 0) }

  last = acts.size - 1
  if @finish_with(over(acts, 0, last), goal) { return true }
  for split in 1..=last {
    invariant @sent == old @sent, @horses == old @horses
    invariant every earlier in 1..split { not splits_at(@horses, @sent, acts, goal, earlier) }

    (left, right) = (over(acts, 0, split - 1), over(acts, split, last))
    if min(@patterns_met(left), @patterns_met(right)) >= goal - 2 {
      @send(left)
      @send(right)
      return true
    }
  }

  false
}

// Otherwise the two acts at one end wear just the same patterns. This works inward from that end.
fn Replay.punish_sameness(edit self, acts: [Stay], goal: Int) {
  proved require are_in_a_row(acts), acts.size == 4, 4 <= goal <= 7
  spec stays = sameness_layer(old @horses, old @sent, acts, goal)
  claim if fails cue { stops_at(old self, cue, stays) } else { has_sent(old self, self, stays) }

  starts_alike = @patterns_met(over(acts, 0, 1)) == goal - 3
  (a, b, c, d) = if starts_alike { (0, 1, 2, 3) } else { (3, 2, 1, 0) }

  @send(over(acts, a, a))
  if @finish_with(over(acts, b, d), goal) { return }
  if @patterns_met(over(acts, c, d)) >= goal - 2 {
    @send(over(acts, c, d))
    @send(over(acts, b, b))
    return
  }

  @send(over(acts, d, d))
  if @finish_with(over(acts, b, c), goal) { return }
  @send(over(acts, b, b))
  @send(over(acts, c, c))
}

// Sends this horse if that's all it takes to reach the goal.
fn Replay.finish_with(edit self, stay: Stay, goal: Int) -> Bool {
  if @patterns_met(stay) < goal - 1 { return false }
  @send(stay)
  true
}

proof fn meets_in_some_minute(horses: [Horse], sent: Int, stay: Stay, pattern: Pattern) {
  require 0 <= sent <= horses.size
  claim meets_pattern(horses, sent, stay, pattern)
    == any minute in stay.enters..stay.leaves { is_seen(horses[..sent], minute, pattern) }
}
