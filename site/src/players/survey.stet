// How the page's players see a parade: minute by minute, so that they can try out moves quickly.
// They only propose moves, and the Parade decides whether those are allowed.
import ../rules/parade { Horse, Parade, ring_capacity }
import ../rules/pattern { Pattern }
import ../rules/stay { Stay, show_minutes }
import ./pattern_set { PatternSet }

// A stay that meets one pattern more than another is this many times as threatening.
const threat_growth = 6

pub type Survey { in_ring: List<PatternSet> }
  claim @in_ring.size == show_minutes

// Whether one of these horses is in the ring in this pattern during this minute.
pub spec fn is_seen(horses: [Horse], minute: Int, pattern: Pattern) -> Bool {
  any horse in horses { horse.stay.includes(minute) and horse.pattern == pattern }
}

pub spec fn Survey.is_of(self, horses: [Horse]) -> Bool {
  every minute, present in @in_ring {
    every pattern: Pattern { present.has(pattern) == is_seen(horses, minute, pattern) }
  }
}

pub fn Survey.new(horses: [Horse]) -> Survey {
  claim result.is_of(horses)

  var survey = Survey { in_ring: List.filled(show_minutes, PatternSet()) }
  for at, horse in horses {
    invariant survey.is_of(horses[..at])

    survey.add(horse)
  }

  survey
}

fn Survey.add(edit self, horse: Horse) {
  claim every minute, present in @in_ring {
    every pattern: Pattern {
      present.has(pattern)
        == ((old @in_ring)[minute].has(pattern)
          or (horse.stay.includes(minute) and horse.pattern == pattern))
    }
  }

  for minute in horse.stay.enters..horse.stay.leaves {
    @in_ring[minute] = @in_ring[minute].plus(PatternSet.of(horse.pattern))
  }
}

pub fn Survey.after(self, horse: Horse) -> Survey {
  var next = copy self
  next.add(horse)
  next
}

// The patterns that are in the ring during this minute.
pub fn Survey.at(self, minute: Int) -> PatternSet {
  require 0 <= minute < show_minutes

  @in_ring[minute]
}

// The patterns that a horse with this stay would meet.
pub fn Survey.met_by(self, stay: Stay) -> PatternSet {
  claim every pattern: Pattern {
    result.has(pattern) == any minute in stay.enters..stay.leaves { @in_ring[minute].has(pattern) }
  }

  var met = PatternSet()
  for minute in stay.enters..stay.leaves { met = met.plus(@in_ring[minute]) }

  met
}

// Horses in the ring together all differ, so there are as many horses as patterns.
pub fn Survey.is_full(self, minute: Int) -> Bool { @in_ring[minute].size() >= ring_capacity }

spec fn Survey.is_blocked(self, stay: Stay) -> Bool {
  any minute in stay.enters..stay.leaves { @is_full(minute) }
}

// Every stay that there's room for.
pub fn Survey.open_stays(self) -> List<Stay> {
  claim every stay in result {
    every minute in stay.enters..stay.leaves { not @is_full(minute) }
  }

  claim every stay: Stay { result.has(stay) or @is_blocked(stay) }

  // This follows from the claim above, but the proofs in ringmasters.stet need it spelled out. It
  // names the stay that they could send, if any minute isn't full.
  claim every minute in 0..show_minutes {
    @is_full(minute) or result.has(Stay { enters: minute, leaves: minute + 1 })
  }

  var stays = List<Stay>()
  for enters in 0..show_minutes {
    for last in enters..show_minutes {
      invariant every stay: Stay {
        stay.enters > enters
          or (stay.enters == enters and stay.leaves > last)
          or stays.has(stay)
          or @is_blocked(stay)
      }

      if @is_full(last) { break }
      stays.push(Stay { enters, leaves: last + 1 })
    }
  }

  stays
}

// How promising the parade is for the ringmaster. From each minute, this follows the longest stay
// that there's room for, and scores each new pattern that it meets more highly than the last.
pub fn Survey.threat(self) -> Int {
  claim never panics

  var total = 0
  for enters in 0..show_minutes {
    invariant 0 <= total <= enters * 1_000_000

    var met = PatternSet()
    for minute in enters..show_minutes {
      if @is_full(minute) { break }
      met = met.plus(@in_ring[minute])
    }

    prove 0 <= met.size() <= 7
    total += threat_growth.pow(met.size())
  }

  total
}

pub proof fn a_survey_counts_the_crowd(survey: Survey, parade: Parade) {
  require survey.is_of(parade.horses), parade.waiting is none
  claim every minute in 0..show_minutes {
    survey.is_full(minute) == (parade.crowd(minute) == 3)
  } by {
    as_many_patterns_as_horses(parade, parade.horses.size, minute)
  }
}

pub proof fn as_many_patterns_as_horses(parade: Parade, count: Int, minute: Int) {
  require 0 <= count <= parade.horses.size
  claim Pattern.all.count(pattern => is_seen(parade.horses[..count], minute, pattern))
    == parade.horses[..count].count(horse => horse.stay.includes(minute))

  if count > 0 { as_many_patterns_as_horses(parade, count - 1, minute) }
}
