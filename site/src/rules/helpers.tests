import ./parade { Parade }
import ./pattern { Pattern }
import ./stay { Minute, Stay }

pub fn stay(enters: Minute, leaves: Minute) -> Stay { Stay { enters, leaves } }

// Plays these horses in order. Each has to be allowed.
pub fn parade_of(horses: [(Minute, Minute, Pattern)]) -> Parade {
  var parade = Parade()
  for (enters, leaves, pattern) in horses {
    expect parade.send(stay(enters, leaves))
    expect parade.paint(pattern)
  }

  parade
}

// Plays whichever of these horses the rules allow, each in the first pattern that's free.
pub fn parade_from(stays: [Stay]) -> Parade {
  var parade = Parade()
  for next in stays {
    if parade.send(next) { expect Pattern.all.any(pattern => parade.paint(pattern)) }
  }

  parade
}
