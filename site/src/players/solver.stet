// Works out who wins a short game, by trying every stay and every pattern that's allowed.
import ../rules/forcing {
  can_force, crowd_among, is_forcing, may_paint, may_send, no_horse_to_spare, patterns_among,
  the_last_horse, too_few_horses, wears,
}
import ../rules/parade { Horse, Parade }
import ../rules/pattern { Pattern }
import ../rules/stay { Stay, show_minutes }
import ./pattern_set { PatternSet }
import ./survey { Survey, as_many_patterns_as_horses }

// A number of patterns that the ringmaster is trying to reach.
pub type Target = Int where 1 <= it <= 7

// The painted horses, as they are or as they might be some moves ahead.
pub type Position { pub readonly horses: List<Horse>, survey: Survey, worn: PatternSet }
  claim @survey.is_of(@horses)
  claim every minute in 0..show_minutes {
    @survey.at(minute).size() == crowd_among(@horses, minute)
  }
  claim every pattern: Pattern { @worn.has(pattern) == wears(@horses, pattern) }

// The parade as it stood when it had this many painted horses.
pub fn Position.new(parade: Parade, count: Int) -> Position {
  require 0 <= count <= parade.horses.size
  claim result.horses == parade.horses[..count]

  horses = parade.horses[..count]
  survey = Survey(horses)
  prove every minute in 0..show_minutes {
    survey.at(minute).size() == crowd_among(horses, minute)
  } by {
    as_many_patterns_as_horses(parade, count, minute)
  }

  var worn = PatternSet()
  for at, horse in horses {
    invariant every pattern: Pattern { worn.has(pattern) == wears(horses[..at], pattern) }

    worn = worn.plus(PatternSet.of(horse.pattern))
  }

  Position { horses, survey, worn }
}

pub fn Position.open_stays(self) -> List<Stay> {
  claim every stay in result { may_send(@horses, stay) }
  claim every stay: Stay { result.has(stay) or not may_send(@horses, stay) }

  @survey.open_stays()
}

// The patterns that a horse with this stay can't be given.
pub fn Position.met_by(self, stay: Stay) -> PatternSet {
  claim every pattern: Pattern { result.has(pattern) == not may_paint(@horses, stay, pattern) }

  proof a_stay_meets_what_it_sees(self, stay)
  @survey.met_by(stay)
}

proof fn a_stay_meets_what_it_sees(position: Position, stay: Stay) {
  claim every pattern: Pattern {
    may_paint(position.horses, stay, pattern)
      == every minute in stay.enters..stay.leaves { not position.survey.at(minute).has(pattern) }
  }
}

pub fn Position.after(self, stay: Stay, pattern: Pattern) -> Position {
  proved require may_paint(@horses, stay, pattern)
  claim result.horses == @horses + [Horse { stay, pattern }]

  horse = Horse { stay, pattern }
  Position {
    horses: @horses + [horse],
    survey: @survey.after(horse),
    worn: @worn.plus(PatternSet.of(pattern)),
  }
}

pub fn Position.can_force(self, target: Target, left: Size) -> Bool {
  claim result == can_force(@horses, target, left)

  used = @worn.size()
  if used >= target { return true }
  if used + left < target {
    proof too_few_horses(@horses, target, left)
    return false
  }

  if left == 1 { return @can_force_at_once(target) }
  stays = @open_stays()
  for at, stay in stays {
    invariant every tried in stays[..at] { not is_forcing(@horses, tried, target, left - 1) }

    if @is_forcing(stay, target, left - 1) { return true }
  }

  false
}

pub fn Position.is_forcing(self, stay: Stay, target: Target, left: Size) -> Bool {
  claim result == is_forcing(@horses, stay, target, left)

  met = @met_by(stay)
  if @worn.size() + left < target and not met.has_all(@worn) {
    proof no_horse_to_spare(@horses, stay, target, left)
    return false
  }

  for pattern in Pattern.all {
    if not met.has(pattern) and not @after(stay, pattern).can_force(target, left) { return false }
  }

  true
}

// Most of a search is spent on the last horse, so for that it only looks along each stretch of
// minutes that have room.
fn Position.can_force_at_once(self, target: Target) -> Bool {
  proved require patterns_among(@horses) + 1 == target
  claim result == can_force(@horses, target, 1)

  var met = PatternSet(), enters = 0
  for minute in 0..show_minutes {
    invariant 0 <= enters <= minute and (enters == 0 or @survey.is_full(enters - 1))
    invariant every pattern: Pattern {
      met.has(pattern) == any earlier in enters..minute { @survey.at(earlier).has(pattern) }
    }

    invariant every stay: Stay {
      stay.leaves > minute
        or not may_send(@horses, stay)
        or not is_forcing(@horses, stay, target, 0)
    }

    if @survey.is_full(minute) {
      met = PatternSet()
      enters = minute + 1
      continue
    }

    met = met.plus(@survey.at(minute))
    if met.has_all(@worn) {
      spec stay = Stay { enters, leaves: minute + 1 }
      proof a_stay_meets_what_it_sees(self, stay)
      proof the_last_horse(@horses, stay, target)
      prove may_send(@horses, stay) and is_forcing(@horses, stay, target, 0)
      return true
    }

    prove every stay: Stay {
      stay.leaves != minute + 1 or stay.enters < enters or not is_forcing(@horses, stay, target, 0)
    } by {
      a_stay_meets_what_it_sees(self, stay)
      the_last_horse(@horses, stay, target)
    }
  }

  false
}
