// The city's four coaster lines. line.tests checks that their halts are evenly spaced, that their
// rooms don't overlap, and that each hill is drawn where the rules have it.
import ./circuit { Circuit, Hill }
import ./line { Halt, Line }

// Each halt is its x and y, the track's heading in degrees, and how far across and down its room
// is.

pub const old_town = Line {
  name: "Old Town",
  circuit: Circuit { main: 14, express: 4, scenic: 6, hills: [Hill { foot: 20, needs: 5 }] },
  halts: [
    Halt(1037, 361, -12, 0, 66),
    Halt(1146, 389, 40, 62, -64),
    Halt(1161, 494, 123, 84, 0),
    Halt(1066, 553, 173, 0, 66),
    Halt(950, 558, -177, 0, 66),
    Halt(835, 547, -173, 0, 66),
    Halt(719, 538, -179, 0, 66),
    Halt(603, 543, 173, 0, 66),
    Halt(488, 556, 175, 0, 66),
    Halt(372, 558, -177, 0, 66),
    Halt(268, 513, -135, -84, 0),
    Halt(255, 406, -59, -84, 0),
    Halt(352, 352, 0, 0, 66),
    Halt(467, 363, 11, 0, 66),
    // The express branch.
    Halt(580, 391, 16, 0, 66),
    Halt(694, 403, -4, 0, 66),
    Halt(810, 403, 4, 0, 66),
    Halt(925, 390, -17, 0, 66),
    // The scenic branch.
    Halt(559, 310, -71, 84, 0),
    Halt(605, 204, -62, -84, 0),
    Halt(693, 134, -14, -62, -64),
    Halt(808, 134, 14, 62, -64),
    Halt(897, 203, 62, 84, 0),
    Halt(945, 309, 70, -84, 0),
  ],
}

pub const twin_peaks = Line {
  name: "Twin Peaks",
  circuit: Circuit {
    main: 16,
    express: 4,
    scenic: 7,
    hills: [Hill { foot: 7, needs: 4 }, Hill { foot: 13, needs: 6 }],
  },
  halts: [
    Halt(630, 562, 170, 0, 66),
    Halt(515, 571, -180, 0, 66),
    Halt(399, 570, -180, 0, 66),
    Halt(284, 556, -166, 0, 66),
    Halt(189, 493, -126, -84, 0),
    Halt(156, 384, -88, -84, 0),
    Halt(163, 268, -85, -84, 0),
    Halt(221, 172, -33, -62, -64),
    Halt(331, 170, 31, 62, -64),
    Halt(433, 225, 26, 62, -64),
    Halt(534, 281, 32, 0, 66),
    Halt(645, 285, -28, 0, 66),
    Halt(739, 218, -44, -62, -64),
    Halt(833, 151, -27, -44, -78),
    Halt(944, 151, 28, 62, -64),
    Halt(1022, 235, 66, 62, -64),
    // The express branch.
    Halt(1007, 344, 130, 62, 60),
    Halt(906, 394, 177, 0, 66),
    Halt(791, 411, 166, 0, -74),
    Halt(712, 488, 106, 84, 0, is_crowded: true),
    // The scenic branch.
    Halt(1103, 314, 23, 62, -64),
    Halt(1190, 388, 58, 84, 0),
    Halt(1186, 497, 126, 84, 0),
    Halt(1092, 561, 166, 0, 66),
    Halt(977, 572, -177, 0, 66),
    Halt(861, 572, 176, 0, 66),
    Halt(745, 564, -168, 0, 66),
  ],
}

pub const the_loop = Line {
  name: "The Loop",
  circuit: Circuit {
    main: 20,
    express: 3,
    scenic: 8,
    hills: [Hill { foot: 5, needs: 7 }, Hill { foot: 15, needs: 4 }, Hill { foot: 24, needs: 6 }],
  },
  halts: [
    Halt(781, 556, -176, 0, 66),
    Halt(668, 574, 158, 0, 66),
    Halt(555, 571, -156, 0, 66),
    Halt(457, 509, -139, -84, 0, is_crowded: true),
    Halt(375, 427, -130, -84, 0),
    Halt(379, 321, -46, -84, 0),
    Halt(485, 314, 38, 62, -64),
    Halt(556, 405, 66, -84, 0),
    Halt(527, 508, 145, 84, 0),
    Halt(431, 573, 146, 0, 66),
    Halt(322, 573, -146, 0, 66),
    Halt(222, 514, -153, -62, 60),
    Halt(153, 426, -103, -84, 0),
    Halt(153, 311, -76, -84, 0),
    Halt(207, 209, -48, -62, -64),
    Halt(305, 152, -12, -62, -64),
    Halt(421, 152, 12, 62, -64),
    Halt(535, 174, 10, 62, -64),
    Halt(650, 185, 1, 0, 66),
    Halt(766, 189, 2, 0, -74),
    // The express branch.
    Halt(845, 261, 82, -84, 0, is_crowded: true),
    Halt(864, 375, 79, 84, 0),
    Halt(865, 490, 101, 86, -12),
    // The scenic branch.
    Halt(882, 187, -4, 62, 60),
    Halt(995, 165, -19, -62, -64),
    Halt(1108, 170, 24, 62, -64),
    Halt(1166, 262, 93, 84, 0),
    Halt(1153, 378, 100, 84, 0),
    Halt(1103, 480, 132, 62, 60),
    Halt(1010, 548, 156, 0, 66),
    Halt(897, 566, -173, 0, 66),
  ],
}

pub const crosstown = Line {
  name: "Crosstown",
  circuit: Circuit {
    main: 17,
    express: 3,
    scenic: 7,
    hills: [Hill { foot: 10, needs: 6 }, Hill { foot: 25, needs: 5 }],
  },
  halts: [
    Halt(466, 204, 22, 62, -64),
    Halt(558, 272, 51, 62, -64),
    Halt(630, 363, 53, -86, 12),
    Halt(710, 446, 39, 88, -26),
    Halt(809, 508, 25, 0, 66),
    Halt(919, 542, 10, 0, 66),
    Halt(1034, 535, -18, 0, 66),
    Halt(1128, 471, -51, 62, 60),
    Halt(1173, 365, -83, 84, 0),
    Halt(1166, 250, -104, 84, 0),
    Halt(1092, 166, -158, 62, -64),
    Halt(979, 165, 160, -62, -64),
    Halt(873, 211, 153, -62, -64),
    Halt(783, 284, 129, -62, -64),
    Halt(705, 369, 136, -30, -78),
    Halt(614, 440, 149, 44, 74),
    Halt(508, 487, 163, 0, 66),
    // The express branch.
    Halt(406, 451, -124, -84, 0),
    Halt(353, 348, -111, -84, 0),
    Halt(364, 237, -58, -84, 0),
    // The scenic branch.
    Halt(402, 533, 150, 0, 66),
    Halt(290, 536, -154, 0, 66),
    Halt(204, 461, -124, -84, 0),
    Halt(163, 354, -97, -84, 0),
    Halt(176, 240, -69, -84, 0),
    Halt(250, 154, -29, -62, -64),
    Halt(361, 154, 29, 62, -64),
  ],
}
