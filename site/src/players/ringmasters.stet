// The ringmasters that the page can play.
import random { Rng }
import ../rules/parade { Horse, Parade }
import ../rules/stay { Stay, show_minutes }
import ./grand_plan
import ./painters { thrifty_choices }
import ./survey { Survey, a_survey_counts_the_crowd }

pub table Ringmaster | label: Str          | horses: Int | habit: Str {
  carefree           | "Bertie"            | 12          | "Sends 12 horses without a thought."
  sly                | "Madame Vex"        | 15          | "Sends 15 horses, and lays traps."
  grand              | "The Great Trotter" | 36          | "Always gets all seven. Can you last 36 horses?"
}

// The sly ringmaster weighs only some of the stays, so that no two of her parades are alike.
const stays_weighed = 120

// Returns none if there's no horse left that this ringmaster can send.
pub fn Ringmaster.choose(self, parade: Parade, edit rng: Rng) -> Stay? {
  claim self == :grand or parade.waiting is not none or is_fair_choice(parade, result)

  match self {
    :carefree => any_stay(parade, edit rng)
    :sly => awkward_stay(parade, edit rng)
    :grand => grand_plan.next_stay(parade.horses)
  }
}

// Whether this is a stay that there's room for, or is none only because the ring is always full.
spec fn is_fair_choice(parade: Parade, choice: Stay?) -> Bool {
  match choice {
    some(stay) => every minute in stay.enters..stay.leaves { parade.crowd(minute) < 3 }
    none => every minute in 0..show_minutes { parade.crowd(minute) == 3 }
  }
}

fn any_stay(parade: Parade, edit rng: Rng) -> Stay? {
  claim parade.waiting is not none or is_fair_choice(parade, result)
  claim never panics

  proof if parade.waiting is none { a_survey_counts_the_crowd(Survey(parade.horses), parade) }
  open = Survey(parade.horses).open_stays()
  middling = open.filter(stay => 3 <= stay.minutes() <= 8)
  if middling.is_empty() { rng.choice(open) } else { rng.choice(middling) }
}

fn awkward_stay(parade: Parade, edit rng: Rng) -> Stay? {
  claim parade.waiting is not none or is_fair_choice(parade, result)
  claim never panics

  survey = Survey(parade.horses)
  proof if parade.waiting is none { a_survey_counts_the_crowd(survey, parade) }
  open = survey.open_stays()
  used = parade.patterns_used()
  forcing = open.filter(stay => survey.met_by(stay).size() == used)
  if used >= 3 and not forcing.is_empty() { return forcing.min_by(stay => stay.minutes()) }
  short = open.filter(stay => stay.minutes() <= 6)
  rng.sample(short, stays_weighed).max_by(stay => threat_after_best_answer(parade, survey, stay))
}

fn threat_after_best_answer(parade: Parade, survey: Survey, stay: Stay) -> Int {
  answers = thrifty_choices(parade, stay)
  answers.map(pattern => survey.after(Horse { stay, pattern }).threat()).min() else 0
}
