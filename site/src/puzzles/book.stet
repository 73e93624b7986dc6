// The twelve puzzles, from easy to hard in each role. book.tests has the solver judge each of them.
import ../rules/parade { Parade }
import ../rules/pattern { Pattern }
import ../rules/stay { Minute, Stay }
import ./puzzle { Puzzle }

pub const puzzles: List<Puzzle> = [
  Puzzle {
    id: "meet",
    title: "Meet them all",
    lesson: "Enter once the ring has room, and stay until you've met every pattern.",
    given: given([(0, 6, :dapple), (3, 9, :leopard), (5, 12, :stars), (14, 18, :dapple)]),
    target: 4,
    left: 1,
  },
  Puzzle {
    id: "bridge",
    title: "Mind the gap",
    lesson: "Cover two groups, and let the covers meet in the gap between them.",
    given: given([
      (0, 6, :dapple), (3, 10, :leopard), (8, 14, :stars), (22, 28, :stars), (26, 33, :dapple),
      (30, 36, :leopard),
    ]),
    target: 5,
    left: 2,
  },
  Puzzle {
    id: "carry",
    title: "Hobson's choice",
    lesson: "Leave the painter just one open pot, and you choose where its pattern goes.",
    given: given([
      (0, 6, :dapple), (2, 9, :leopard), (4, 12, :stars), (14, 20, :hearts), (22, 28, :harlequin),
      (26, 34, :leopard),
    ]),
    target: 6,
    left: 2,
  },
  Puzzle {
    id: "lure",
    title: "Over the wall",
    lesson: "Steer the painter a horse at a time, until the walled-off pattern comes out.",
    given: given([(2, 8, :dapple), (5, 11, :leopard), (7, 16, :stars)]),
    target: 4,
    left: 3,
  },
  Puzzle {
    id: "room",
    title: "Elbow room",
    lesson: "Prepare the second group first, and leave a gap for the covers to meet in.",
    given: given([
      (3, 9, :dapple), (3, 12, :leopard), (12, 18, :stars), (12, 20, :hearts), (18, 27, :leopard),
      (27, 32, :dapple), (32, 36, :stars),
    ]),
    target: 6,
    left: 3,
  },
  Puzzle {
    id: "seven",
    title: "The whole paintbox",
    lesson: "Place the old pattern before you force a new one, or the painter gets a choice.",
    given: given([
      (0, 6, :dapple), (2, 10, :leopard), (6, 12, :stars), (12, 18, :hearts), (18, 22, :dapple),
      (22, 28, :leopard), (26, 32, :stars), (30, 36, :harlequin), (32, 36, :stars),
    ]),
    target: 7,
    left: 3,
  },
  Puzzle {
    id: "wall",
    title: "Two pots",
    lesson: "No horse can cross a full ring, so leave a walled-off pattern where it is.",
    given: given([(2, 8, :dapple), (5, 11, :leopard), (7, 16, :stars)], waiting: (14, 20)),
    target: 4,
    left: 2,
  },
  Puzzle {
    id: "reach",
    title: "Out of reach",
    lesson: "Reuse a pattern that the next horse could meet anyway, wherever its pot is.",
    given: given(
      [(3, 13, :leopard), (19, 29, :dapple), (25, 34, :leopard), (28, 36, :stars)],
      waiting: (6, 14),
    ),
    target: 4,
    left: 2,
  },
  Puzzle {
    id: "sides",
    title: "Look both ways",
    lesson: "A horse that fills the ring stands on both sides of the wall that it makes.",
    given: given(
      [
        (0, 5, :leopard), (3, 8, :harlequin), (6, 11, :hearts), (10, 20, :dapple),
        (16, 26, :leopard), (25, 30, :stars), (28, 33, :hearts), (31, 36, :dapple),
      ],
      waiting: (13, 23),
    ),
    target: 6,
    left: 2,
  },
  Puzzle {
    id: "neighbor",
    title: "Good neighbors",
    lesson: "Copy the nearest horse, and the ringmaster has nothing new to meet.",
    given: given(
      [
        (10, 20, :leopard), (12, 20, :dapple), (16, 20, :stars), (23, 31, :dapple),
        (28, 35, :leopard),
      ],
      waiting: (1, 8),
    ),
    target: 4,
    left: 3,
  },
  Puzzle {
    id: "ahead",
    title: "Two moves ahead",
    lesson: "A pattern that's safe from the next horse can still lose to the one after.",
    given: given(
      [
        (0, 12, :dapple), (4, 14, :leopard), (10, 16, :stars), (14, 24, :hearts),
        (22, 30, :leopard), (26, 30, :stars), (26, 36, :hearts),
      ],
      waiting: (18, 22),
    ),
    target: 5,
    left: 3,
  },
  Puzzle {
    id: "master",
    title: "The masterpiece",
    lesson: "Ask where the missing pattern could be steered, with room left to use it.",
    given: given(
      [
        (0, 10, :dapple), (2, 6, :leopard), (4, 8, :stars), (14, 18, :stars), (18, 24, :hearts),
        (20, 32, :dapple), (24, 36, :leopard), (30, 36, :harlequin),
      ],
      waiting: (6, 10),
    ),
    target: 6,
    left: 3,
  },
]

// The given horses are played like any others, so the page can't be built if one breaks a rule.
fn given(horses: [(Minute, Minute, Pattern)], waiting: (Minute, Minute)? = none) -> Parade {
  var parade = Parade()
  for (enters, leaves, pattern) in horses {
    if not (parade.send(Stay { enters, leaves }) and parade.paint(pattern)) {
      panic("a given horse isn't allowed")
    }
  }

  if waiting is some((enters, leaves)) and not parade.send(Stay { enters, leaves }) {
    panic("there's no room for the waiting horse")
  }

  parade
}

pub fn next_puzzle(puzzle: Puzzle) -> Puzzle? {
  place = try puzzles.find(puzzle)
  puzzles.get(place + 1)
}
