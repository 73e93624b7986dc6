// No claim says what a view draws. So these tests read the horses back from the chart and the ring,
// and judge them by the rules alone.
import random
import test_tabs { BrowserTab, css, wait }
import ../lineup { name_of }
import ../rules/pattern { Pattern }
import ../rules/stay { Stay }
import ../steps {
  bars, open_game, paint_the_rest, prompt, send, tally, two_player_parade, with_peaks,
}

with test_tabs

data Drawn { enters: Int, leaves: Int, coat: Text }

fn Drawn.is_in(self, minute: Int) -> Bool { @enters <= minute < @leaves }

// Each bar's stay and coat, by its title. Its name, its fill and its row all have to agree.
fn chart(tab: BrowserTab) -> List<Drawn> {
  var horses = List<Drawn>()
  for i, title in bars(tab) {
    [name, enters, "to", leaves, label] = title.replace(",", "").words().list() else {
      panic("a bar's title is {title}")
    }

    coat = label.lower_ascii()
    expect name == name_of(i)
    expect tab.count(css(".bar:nth-child({i + 1}).row-{coat} .coat-{coat}")) == 1
    horses.push(Drawn { enters: enters.to_int() else -1, leaves: leaves.to_int() else -1, coat })
  }

  horses
}

// No minute has more than three horses or two alike, and as each enters the ring shows just those.
fn expect_a_fair_parade(tab: BrowserTab, horses: [Drawn]) {
  for minute in 0..36 {
    coats = horses.filter(horse => horse.is_in(minute)).map(horse => horse.coat)
    expect coats.size <= 3 and Set.of(coats).size == coats.size
    if not horses.any(horse => horse.enters == minute) { continue }
    tab.type("Minute in the ring", "{minute}")
    expect tab.count(css(".performer:not(.away)")) == coats.size
    for coat in coats {
      expect tab.count(css(".performer:not(.away) .coat-{coat}")) == 1
    }
  }
}

fn coats_among(horses: [Drawn]) -> Int { Set.of(horses.map(horse => horse.coat)).size }

// A bar has a peak just while it wears a coat that isn't the painter's.
fn expect_changes_to_show(tab: BrowserTab, painted: [Drawn]) {
  var recoated = List<Text>()
  for i, title in bars(tab) {
    if not ["unpainted", painted[i].coat].any(coat => title.lower_ascii().ends_with(coat)) {
      recoated.push(name_of(i))
    }
  }

  expect with_peaks(tab) == recoated
}

// Lets the finale run by itself, judges both paintings, and returns the one that the painter made.
fn judge_finale(tab: BrowserTab) -> List<Drawn> {
  painted = chart(tab)
  for _ in 0..5 {
    expect_changes_to_show(tab, painted)
    wait(2500ms)
  }

  wait(12500ms)
  expect_changes_to_show(tab, painted)
  hindsight = chart(tab)
  expect hindsight.map(horse => (horse.enters, horse.leaves))
    == painted.map(horse => (horse.enters, horse.leaves))

  // No painting can have fewer patterns than there are horses in the ring together.
  crowds = List.filled_by(36, minute => painted.count(horse => horse.is_in(minute)))
  most = crowds.max() else 0
  expect coats_among(hindsight) == most
  expect tally(tab)[1..] == ["{coats_among(painted)}", "{most}"]
  expect tab.count(css(".pot:not(.sealed)")) == most
  expect prompt(tab)[1] == verdict(painted, crowds.find(most) else 0)

  // Just the horses that differ are counted, and leave outlines in their old rows.
  changed = List.filled_by(painted.size, i => i).filter(i => hindsight[i] != painted[i])
  expect prompt(tab)[2] == match changed.size {
    0 => "No coat had to change."
    1 => "1 coat had to change."
    else => "{changed.size} coats had to change."
  }

  for pattern in Pattern.all {
    expect tab.count(css(".trace.row-{pattern.name}"))
      == changed.count(i => painted[i].coat == pattern.name)
  }

  expect_a_fair_parade(tab, hindsight)
  tab.click("As painted")
  expect chart(tab) == painted and with_peaks(tab) == []
  expect_a_fair_parade(tab, painted)
  painted
}

fn verdict(horses: [Drawn], busiest: Int) -> Text {
  numbers = List.filled_by(horses.size, i => i).filter(i => horses[i].is_in(busiest))
  together = numbers.sorted_by(i => horses[i].enters).map(i => name_of(i))
  (count, who) = match together {
    [a, b] => (2, "{a} and {b}")
    [a, b, c] => (3, "{a}, {b} and {c}")
    else => return "No two horses meet, so with hindsight 1 is enough."
  }

  "With hindsight {count} are enough. No fewer will do, since {who} meet in minute {busiest}."
}

test "a ring that's full in every minute is repainted in three patterns" {
  set_time_limit(2m)
  horses = [
    (20, 36, "Moons"), (0, 9, "Moons"), (35, 36, "Dapple"), (0, 1, "Daisies"), (9, 20, "Leopard"),
    (1, 25, "Stars"), (0, 12, "Hearts"), (25, 35, "Daisies"), (12, 36, "Hearts"),
  ]
  tab = two_player_parade(horses)
  expect prompt(tab)[0] == "The ring is full. The painter used 6 patterns."
  expect judge_finale(tab).map(horse => (horse.enters, horse.leaves))
    == horses.map(horse => (horse.0, horse.1))
  expect tally(tab) == ["9 of 40", "6", "3"] and tab.count(css(".crowd.full")) == 36
}

test "the longest game against The Great Trotter is repainted from seven patterns to three" {
  set_time_limit(2m)
  tab = open_game("Play against The Great Trotter")
  paint_the_rest(tab)
  expect judge_finale(tab).size == 36 and tally(tab) == ["36 of 36", "7", "3"]
}

test "a whole stable, sent from the end of the show backward, is repainted in two patterns" {
  set_time_limit(2m)
  tab = open_game("Play against Pip")
  for i in 0..40 {
    if i < 34 { send(tab, 34 - i, 36 - i - i % 2) } else { send(tab, 2 * i - 66, 2 * i - 65) }
  }

  labels = tab.texts(css(".bar b"))
  expect Set.of(labels).size == 40 and labels[24..28] == ["Y", "Z", "A2", "B2"]
  expect judge_finale(tab).size == 40 and tally(tab)[2] == "2"
}

// A game on the page takes seconds, so there are only a few of these. The first two stays are the
// same.
test "a random parade is drawn as it was sent, and repainted in the fewest patterns" {
  set_time_limit(2m)
  seed = each(1..=4)
  var rng = random.new(seed)
  var stays = List.filled_by(4 * seed, _ => {
    enters = rng.below(36)
    Stay { enters, leaves: min(enters + rng.between(1, 14), 36) }
  })

  stays[1] = stays[0]
  tab = open_game("Play against Pip")
  var taken = List<(Int, Int)>(), crowds = List.filled(36, 0)
  for stay in stays {
    send(tab, stay.enters, stay.leaves)
    if crowds[stay.enters..stay.leaves].has(3) { continue }
    taken.push((stay.enters, stay.leaves))
    for minute in stay.enters..stay.leaves { crowds[minute] += 1 }
  }

  tab.click("End parade")
  expect judge_finale(tab).map(horse => (horse.enters, horse.leaves)) == taken
}

test "every bar lies over its minutes and in its pattern's row, for all seven" {
  tab = two_player_parade(List.filled_by(7, i => (4 * i, 5 * i + 6, Pattern.all[i].label)))
  tab.click("As painted")
  wait(1s)
  track = tab.bounding_box(css(".track"))
  boxes = tab.bounding_boxes(css(".bar"))
  expect boxes.size == 7
  for i, bar in boxes {
    pot = tab.bounding_box(Pattern.all[i].label)
    expect pot.y <= bar.y and bar.y + bar.height <= pot.y + pot.height
    expect ((bar.x - track.x) * 36.0 / track.width).round() == F64(4 * i)
    expect (bar.width * 36.0 / track.width).round() == F64(i + 6)
  }
}

const style_sheet: [u8] = embed "../../style.css"

test "each pattern is filled from a tile of its own, on a color that no other has" {
  tab = open_game("Two players, one screen")
  var grounds = Set<Text>()
  for pattern in Pattern.all {
    coat = "coat-{pattern.name}"
    expect style_sheet.contains(".{coat} \{ fill: url(#{coat}) }")
    grounds.add(tab.attribute(css("#{coat} > rect"), "fill") else panic("{coat} has no tile"))
  }

  expect grounds.size == 7
}
