import ./players/painters { Painter }
import ./players/ringmasters { Ringmaster }
import ./rules/helpers { stay }

fn play(edit game: Game, next: Stay, pattern: Pattern) {
  expect game.send(next) and game.turn() == :painter and game.paint(pattern)
}

test "a person can't move for the page, nor the page for a person" {
  var rng = random.new(1)
  var game = Game(Cast { painter: :character(:hasty) })
  game.play_page(edit rng)
  expect game.send(stay(0, 3)) and not game.paint(:moons)
  game.play_page(edit rng)
  expect game.parade.painting() == [:dapple]

  game = Game(Cast { ringmaster: :character(:carefree) })
  expect not game.send(stay(0, 3))
  game.play_page(edit rng)
  game.play_page(edit rng)
  expect game.paint(:moons) and not game.may_close()
}

test "the seventh pattern ends the game" {
  var game = Game(Cast {})
  for pattern in Pattern.all {
    play(edit game, stay(Int(pattern), Int(pattern) + 1), pattern)
  }

  expect game.turn() == :over(:all_patterns)
}

test "the game ends when the ring is full in every minute, and not before" {
  var game = Game(Cast {})
  play(edit game, stay(0, 36), :dapple)
  play(edit game, stay(0, 36), :stars)
  play(edit game, stay(0, 35), :moons)
  play(edit game, stay(35, 36), :moons)
  expect game.turn() == :over(:ring_full)
}

test "the game ends with the fortieth horse" {
  var game = Game(Cast {})
  for i in 0..40 { play(edit game, stay(i / 2, i / 2 + 1), Pattern.all[i % 2]) }

  expect game.turn() == :over(:stable_empty) and not game.send(stay(30, 31))
}

test "the ringmaster can close the parade, but not while it's empty or a horse is waiting" {
  var game = Game(Cast {})
  game.close()
  expect game.send(stay(0, 3))
  game.close()
  expect game.paint(:stars) and game.turn() == :ringmaster
  game.close()
  expect game.turn() == :over(:closed) and not game.send(stay(5, 6))
}

test "the page can play any two of its players against each other to the end" {
  var rng = random.new(7)
  var game = Game(Cast {
    ringmaster: :character(Ringmaster.all[each(0..3)]),
    painter: :character(Painter.all[each(0..3)]),
  })

  while game.page_may_move() { game.play_page(edit rng) }

  expect game.turn() is :over(:stable_empty) | :over(:all_patterns)
}

type Attempt = send(Stay) | paint(Pattern) | close | page

// Whether a horse with this stay would be in the ring with one that wears this pattern.
fn would_match(horses: [Horse], next: Stay, pattern: Pattern) -> Bool {
  horses.any(horse => {
    horse.pattern == pattern
      and max(horse.stay.enters, next.enters) < min(horse.stay.leaves, next.leaves)
  })
}

test "two people's moves are taken and refused just as a plain list says" (
  attempts: List<Attempt>,
) {
  var rng = random.new(1), game = Game(Cast {})
  var horses = List<Horse>(), waiting: Stay? = none, is_closed = false
  var crowds = List.filled(36, 0)
  for attempt in attempts {
    has_ended = is_closed
      or horses.size == 40
      or crowds.all(crowd => crowd == 3)
      or Set.of(horses.map(horse => horse.pattern)).size == 7
    may_send = waiting is none and not has_ended
    expect game.is_over() == (waiting is none and has_ended)
    match attempt {
      :send(next) => {
        is_allowed = may_send and not crowds[next.enters..next.leaves].has(3)
        expect game.send(next) == is_allowed
        if is_allowed {
          waiting = next
          for minute in next.enters..next.leaves { crowds[minute] += 1 }
        }
      }
      :paint(pattern) => if waiting is some(sent) and not would_match(horses, sent, pattern) {
        expect game.paint(pattern)
        horses.push(Horse { stay: sent, pattern })
        waiting = none
      } else {
        expect not game.paint(pattern)
      }
      :close => {
        game.close()
        if may_send and horses.size > 0 { is_closed = true }
      }
      :page => game.play_page(edit rng)
    }

    expect game.parade.horses == horses and game.parade.waiting == waiting
  }
}

test "The Great Trotter gets all seven from a person, whatever is pressed" (
  presses: List<Pattern>,
) {
  var rng = random.new(1), game = Game(Cast { ringmaster: :character(:grand) })
  while not game.is_over() {
    game.play_page(edit rng)
    pressed = presses.get(game.parade.horses.size) else :dapple
    expect game.paint(pressed) or Pattern.all.any(pattern => game.paint(pattern))
  }

  expect game.turn() == :over(:all_patterns) and game.parade.horses.size <= 36
}
