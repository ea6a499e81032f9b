// The puzzles, in the order that they're played.
import ./lines
import ./morning { Morning }

pub const all: List<Morning> = [
  Morning {
    title: "First Day",
    tip: "Everyone wears their office's logo. Find a strength that lines the riders up with their offices.",
    line: lines.old_town,
    cars: 4,
    depot: 6,
    par: 2,
    trips: [(3, 7), (4, 8), (6, 10), (9, 20), (10, 21)],
  },
  Morning {
    title: "Musical Chairs",
    tip: "Riders step out first, so their seats can be taken at the same stop.",
    line: lines.old_town,
    cars: 4,
    depot: 6,
    par: 3,
    trips: [(4, 18), (10, 11), (11, 13), (12, 19), (13, 18)],
  },
  Morning {
    title: "The Long Game",
    tip: "The busiest stop isn't always the best one.",
    line: lines.old_town,
    cars: 4,
    depot: 7,
    par: 4,
    trips: [(0, 13), (1, 6), (4, 12), (5, 12), (6, 13), (7, 19), (12, 0)],
  },
  Morning {
    title: "Uphill Struggle",
    tip: "A hill's sign gives the weakest launch that gets over it.",
    line: lines.twin_peaks,
    cars: 5,
    depot: 4,
    par: 3,
    trips: [(1, 5), (4, 21), (6, 14), (7, 15), (13, 14), (14, 15)],
  },
  Morning {
    title: "Seating Plan",
    tip: "Seat people as far apart as their offices are, and they'll step out together.",
    line: lines.twin_peaks,
    cars: 5,
    depot: 4,
    par: 4,
    trips: [(0, 7), (4, 5), (4, 10), (5, 22), (8, 22), (10, 21), (14, 21), (22, 25)],
  },
  Morning {
    title: "Core Hours",
    tip: "Only one car halts at each office, so colleagues need a stop each.",
    line: lines.twin_peaks,
    cars: 5,
    depot: 11,
    par: 5,
    trips: [(0, 13), (2, 20), (4, 11), (5, 12), (7, 15), (7, 15), (11, 19), (12, 13), (16, 19)],
  },
  Morning {
    title: "In the Loop",
    tip: "The loop needs a hard launch, so choose where you take your run-up from.",
    line: lines.the_loop,
    cars: 5,
    depot: 4,
    par: 4,
    trips: [(2, 10), (9, 18), (10, 13), (11, 19), (11, 17), (13, 18), (15, 24), (18, 19)],
  },
  Morning {
    title: "Circling Back",
    tip: "Where two people wait, the one on the right is first in line.",
    line: lines.the_loop,
    cars: 5,
    depot: 18,
    par: 5,
    trips: [
      (0, 19), (1, 23), (1, 9), (2, 17), (9, 16), (11, 18), (15, 16), (17, 18), (18, 19), (22, 3),
    ],
  },
  Morning {
    title: "All Hands",
    tip: "A short hop can serve as many people as a long ride.",
    line: lines.the_loop,
    cars: 6,
    depot: 14,
    par: 6,
    trips: [
      (0, 11), (2, 17), (10, 20), (10, 18), (11, 17), (12, 19), (13, 20), (14, 20), (16, 19),
      (17, 2), (21, 1),
    ],
  },
  Morning {
    title: "Crossed Wires",
    tip: "Somebody may have to enjoy an extra lap.",
    line: lines.crosstown,
    cars: 6,
    depot: 7,
    par: 5,
    trips: [
      (0, 7), (4, 14), (4, 12), (5, 11), (6, 12), (7, 13), (9, 13), (9, 20), (17, 2), (18, 13),
      (19, 14),
    ],
  },
  Morning {
    title: "Moving Parts",
    tip: "Both branches have work to do. Which comes first?",
    line: lines.crosstown,
    cars: 6,
    depot: 6,
    par: 6,
    trips: [
      (1, 3), (2, 12), (6, 8), (7, 10), (8, 16), (10, 16), (11, 12), (11, 23), (12, 19), (13, 8),
      (15, 21), (16, 3), (19, 16),
    ],
  },
  Morning {
    title: "Rush Hour",
    tip: "Seven cars, sixteen workers, and the whole city watching.",
    line: lines.crosstown,
    cars: 7,
    depot: 8,
    par: 7,
    trips: [
      (0, 9), (3, 10), (4, 10), (5, 12), (5, 11), (8, 21), (8, 9), (9, 12), (13, 20), (13, 16),
      (16, 26), (20, 26), (21, 0), (22, 10), (25, 12), (26, 0),
    ],
  },
]
