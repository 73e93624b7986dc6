import ../rules/helpers { parade_from }
import ../rules/pattern { Pattern }

test "a survey agrees with the rules about room and clashes" (sent: List<Stay>, next: Stay) {
  parade = parade_from(sent)
  survey = Survey(parade.horses)
  expect survey.open_stays().has(next) == parade.has_room_for(next)
  expect survey.met_by(next).size() == Pattern.all.count(pattern => parade.clashes(next, pattern))
}
