// A schedule that forces all seven patterns out of any painter, in at most 36 horses and 31
// minutes. It's Kierstead and Trotter's construction (1981), arranged so that four acts are always
// enough.
//
// An act of depth 1 is a lone horse. An act of depth 2 or 3 is up to four acts of the depth below,
// a minute apart, with one more layer of horses over them. Those overlap one another only in the
// gaps, so the crowd grows by one while the patterns grow by three: from 1 to 4 to 7.
import ../rules/parade { Horse, ring_capacity }
import ../rules/stay { Minute, Stay }
import ./survey { Survey }

// Starting here puts the longest schedule in the middle of the show.
const opening_minute = 2

// The plan is written as if it played the whole game. It's run again for each move, against the
// horses that have been painted, and stops with a Cue at the first one that hasn't been sent.
type Replay { horses: [Horse], sent: Size = 0 }
type Cue { stay: Stay }

// Returns none when the plan is over. The horses have to be the ones that it asked for.
pub fn next_stay(horses: [Horse]) -> Stay? {
  var replay = Replay { horses }
  _ = replay.stage_act(ring_capacity, opening_minute) catch cue { return cue.stay }
  none
}

fn Replay.send(edit self, stay: Stay) {
  if @sent == @horses.size { fail Cue { stay } }
  @sent += 1
}

fn Replay.patterns_met(self, stay: Stay) -> Int { Survey(@horses[..@sent]).met_by(stay).size() }

// Forces `3 * depth - 2` patterns, with at most `depth` in the ring. Returns the time that it took.
fn Replay.stage_act(edit self, depth: Int, start: Minute) -> Stay fails Cue {
  if depth == 1 {
    lone = Stay { enters: start, leaves: start + 1 }
    @send(lone)
    return lone
  }

  var acts = List<Stay>()
  loop {
    acts.push(@stage_act(depth - 1, acts.last().map(act => act.leaves + 1) else start))
    if @add_layer(acts, 3 * depth - 2) { return over(acts, 0, acts.size - 1) }
  }
}

// Reaches the goal with a layer of horses over these acts, or returns false if it needs another
// act.
fn Replay.add_layer(edit self, acts: [Stay], goal: Int) -> Bool {
  if @punish_variety(acts, goal) { return true }
  if acts.size < 4 { return false }
  @punish_sameness(acts, goal)
  true
}

// A stay that covers the acts from one position to another, and the gaps on either side of them.
fn over(acts: [Stay], from: Int, to: Int) -> Stay {
  (first, last) = (min(from, to), max(from, to))
  Stay {
    enters: if first == 0 { acts[first].enters } else { acts[first - 1].leaves },
    leaves: if last == acts.size - 1 { acts[last].leaves } else { acts[last + 1].enters },
  }
}

// If the acts wear different patterns, one or two long horses may be enough to reach the goal.
fn Replay.punish_variety(edit self, acts: [Stay], goal: Int) -> Bool {
  last = acts.size - 1
  if @finish_with(over(acts, 0, last), goal) { return true }
  for split in 1..=last {
    (left, right) = (over(acts, 0, split - 1), over(acts, split, last))
    if min(@patterns_met(left), @patterns_met(right)) >= goal - 2 {
      @send(left)
      @send(right)
      return true
    }
  }

  false
}

// Otherwise the two acts at one end wear just the same patterns. This works inward from that end.
fn Replay.punish_sameness(edit self, acts: [Stay], goal: Int) {
  starts_alike = @patterns_met(over(acts, 0, 1)) == goal - 3
  (a, b, c, d) = if starts_alike { (0, 1, 2, 3) } else { (3, 2, 1, 0) }

  @send(over(acts, a, a))
  if @finish_with(over(acts, b, d), goal) { return }
  if @patterns_met(over(acts, c, d)) >= goal - 2 {
    @send(over(acts, c, d))
    @send(over(acts, b, b))
    return
  }

  @send(over(acts, d, d))
  if @finish_with(over(acts, b, c), goal) { return }
  @send(over(acts, b, b))
  @send(over(acts, c, c))
}

// Sends this horse if that's all it takes to reach the goal.
fn Replay.finish_with(edit self, stay: Stay, goal: Int) -> Bool {
  if @patterns_met(stay) < goal - 1 { return false }
  @send(stay)
  true
}
