// How the page's players see a parade: minute by minute, so that they can try out moves quickly.
// They only propose moves, and the Parade decides whether those are allowed.
import ../rules/parade { Horse, ring_capacity }
import ../rules/stay { Stay, show_minutes }
import ./pattern_set { PatternSet }

// A stay that meets one pattern more than another is this many times as threatening.
const threat_growth = 6

pub type Survey { in_ring: List<PatternSet> }

pub fn Survey.new(horses: [Horse]) -> Survey {
  var survey = Survey { in_ring: List.filled(show_minutes, PatternSet()) }
  for horse in horses { survey.add(horse) }

  survey
}

fn Survey.add(edit self, horse: Horse) {
  for minute in horse.stay.enters..horse.stay.leaves {
    @in_ring[minute] = @in_ring[minute].plus(PatternSet.of(horse.pattern))
  }
}

pub fn Survey.after(self, horse: Horse) -> Survey {
  var next = copy self
  next.add(horse)
  next
}

// The patterns that a horse with this stay would meet.
pub fn Survey.met_by(self, stay: Stay) -> PatternSet {
  var met = PatternSet()
  for minute in stay.enters..stay.leaves { met = met.plus(@in_ring[minute]) }

  met
}

// Horses in the ring together all differ, so there are as many horses as patterns.
fn Survey.is_full(self, minute: Int) -> Bool { @in_ring[minute].size() >= ring_capacity }

// Every stay that there's room for.
pub fn Survey.open_stays(self) -> List<Stay> {
  var stays = List<Stay>()
  for enters in 0..show_minutes {
    for last in enters..show_minutes {
      if @is_full(last) { break }
      stays.push(Stay { enters, leaves: last + 1 })
    }
  }

  stays
}

// How promising the parade is for the ringmaster. From each minute, this follows the longest stay
// that there's room for, and scores each new pattern that it meets more highly than the last.
pub fn Survey.threat(self) -> Int {
  var total = 0
  for enters in 0..show_minutes {
    var met = PatternSet()
    for minute in enters..show_minutes {
      if @is_full(minute) { break }
      met = met.plus(@in_ring[minute])
    }

    total += threat_growth.pow(met.size())
  }

  total
}
