// The levels, in the order that they're played. The frame runs from -30,-24 to 30,24.
import ./cutting { Drawing }
import ./game { Game, usual_spread }
import ./sun

// Progress is saved under a level's title.
pub data Level { title: Text, note: Text, drawings: List<Drawing>, spread: F64 = usual_spread }

pub fn Level.game(self) -> Game { Game(cutting.puzzle_of(@drawings), spread: @spread) }

pub const all: List<Level> = [
  Level {
    title: "Kite",
    note: "Drag the patch of sunlight onto the dotted shape. Then drag the round knob to spin the shard until it fits.",
    drawings: [Drawing { name: "Kite", time: sun.at(11, 0), shapes: ["-5,-18 11,3 6,17 -11,8"] }],
    // This is the first screen, so all of its long patch has to show, even on a phone.
    spread: 28.0,
  },
  Level {
    title: "Sailboat",
    note: "A patch stretches and skews as it moves, so it has the right shape only in the right place.",
    drawings: [
      Drawing {
        name: "Sailboat",
        time: sun.at(10, 30),
        shapes: ["1,-7 1,21 17,-7", "-16,-9 17,-9 11,-17 -12,-17", "-1,-7 -1,15 -15,-7"],
      },
    ],
  },
  Level {
    title: "Candle",
    note: "Light adds up. The paler part of the flame needs two patches, one on top of the other.",
    drawings: [
      Drawing {
        name: "Candle",
        time: sun.at(13, 0),
        shapes: [
          "0,0 5,3 6,9 -1,22 -6,10 -5,3",
          "-13,-17 13,-17 9,-21 -9,-21",
          "0,1 3.5,6 -0.5,15 -3.5,6",
          "-5,-17 5,-17 5,-3 -5,-1",
        ],
      },
    ],
  },
  Level {
    title: "Cottage",
    note: "The dots mark only where the brightness changes. Where two patches meet is for you to find.",
    drawings: [
      Drawing {
        name: "Cottage",
        time: sun.at(12, 0),
        shapes: [
          "-10,-19 -3,-19 -3,-6 -10,-6",
          "-14,-19 14,-19 14,2 -14,2",
          "2,-12 10.5,-12 10.5,-3.5 2,-3.5",
          "6.75,12 13.5,6 13.5,19 6.75,19",
          "-18,2 18,2 0,18",
        ],
      },
    ],
  },
  Level {
    title: "Fish",
    note: "A bright stripe may be the edge of two large patches, and not a small one of its own.",
    drawings: [
      Drawing {
        name: "Fish",
        time: sun.at(14, 0),
        shapes: [
          "-7,0 -24,12 -22,-11",
          "-9,19 3,17 9,10 -2,10",
          "5,10 10,10 20,6 26,-1 19,-7 10,-10 5,-10",
          "3,0 -7,-5 -9,-17 0,-12",
          "-12,0 -2,10 10,10 10,-10 -2,-10",
        ],
      },
    ],
  },
  Level {
    title: "Fox",
    note: "Spinning a shard never flips it over, so the left ear won't do for the right.",
    drawings: [
      Drawing {
        name: "Fox",
        time: sun.at(11, 30),
        shapes: [
          "0,-20 19,0 6,-3",
          "0,-20 -19,0 -14,9 0,9",
          "14,9 17,23 4,9",
          "0,-20 19,0 14,9 0,9",
          "-14,9 -17,23 -4,9",
          "0,-20 -19,0 -6,-3",
        ],
      },
    ],
  },
  Level {
    title: "Cat",
    note: "Aim too low and a beam may catch the shard in front of it, which bites a piece out of the patch.",
    drawings: [
      Drawing {
        name: "Cat",
        time: sun.at(13, 30),
        shapes: [
          "-10,16 -17,10 -14,4 -6,4 -3,10",
          "-6,4 7,-8 9,-21 -6,-21",
          "-18,23 -17,10 -10,16",
          "9,-21 17,-17 23,0 16,-7",
          "-14,4 -6,4 -6,-21 -11,-21 -15,-4",
          "-2,-21 9,-21 7,-8 -1,-13",
          "-2,23 -3,10 -10,16",
        ],
      },
    ],
  },
  Level {
    title: "Lotus",
    note: "The petals are nearly alike, and each overlaps the next. Work inward from the edges.",
    drawings: [
      Drawing {
        name: "Lotus",
        time: sun.at(10, 0),
        shapes: [
          "0,-13 6.5,-1.5 6,9.5 0,20 -6,9.5 -6.5,-1.5",
          "0,-13 -0.5,-0.5 -6,8 -16,13.5 -15.5,2.5 -10.5,-7",
          "0,-13 11,-13.5 19,-9 25,-0.5 14.5,0 6,-3.5",
          "-15,-15 15,-15 8,-20 -8,-20",
          "0,-13 -6.5,-4 -15,-0.5 -25,-0.5 -19,-8.5 -11,-13",
          "0,-13 10.5,-6.5 15,2.5 16,13.5 6.5,7.5 1,-1",
        ],
      },
    ],
  },
  Level {
    title: "Growing",
    note: "Two pictures, with no touching the mirrors in between. Some shards belong to the morning and some to the afternoon.",
    drawings: [
      Drawing {
        name: "Seedling",
        time: sun.at(11, 0),
        shapes: ["-9,-6 9,-6 6,-20 -6,-20", "0,-6 -4,5 -16,9 -11,-2", "0,-6 2,8 15,17 12,2"],
      },
      Drawing {
        name: "Tulip",
        time: sun.at(13, 0),
        shapes: [
          "0,0 -8,4 -10,21 3,13 5,4",
          "-1.5,-22 1.5,-22 1.5,1 -1.5,1",
          "0,0 8,4 10,21 -3,13 -5,4",
          "1.5,-22 4,-9 16,-2 12,-15",
        ],
      },
    ],
  },
  Level {
    title: "Hat trick",
    note: "Once a shard is placed for one picture, the sun carries its light out of the way of the other.",
    drawings: [
      Drawing {
        name: "Top hat",
        time: sun.at(10, 30),
        shapes: [
          "-10,14 10,14 8,-10 -8,-10",
          "-16,-10 16,-10 13,-15 -13,-15",
          "-8.5,-4 8.5,-4 8,-10 -8,-10",
        ],
      },
      Drawing {
        name: "Rabbit",
        time: sun.at(12, 30),
        shapes: [
          "-7,-1 6,-1 15,-9 14,-20 -8,-20",
          "-6,7 -13,7 -20,-1 -15,-5 -4,-2",
          "-10,6 -14,15 -10,23 -6,14",
          "-8,5 -4,16 5,21 2,11",
          "14,-10 20,-9 23,-14 19,-19 13,-17",
        ],
      },
    ],
  },
  Level {
    title: "Wings",
    note: "Eight shards and two hours, and every patch overlaps another.",
    drawings: [
      Drawing {
        name: "Caterpillar",
        time: sun.at(11, 0),
        shapes: [
          "-27,-12 -22,-5 -12,-2 -8,-8 -13,-13",
          "-15,-8 -14,3 -6,9 1,6 0,-2 -8,-8",
          "-4,7 5,7 13,-4 11,-12 3,-10 -3,-1",
          "8,-7 11,4 19,9 26,4 25,-5 16,-11",
        ],
      },
      Drawing {
        name: "Butterfly",
        time: sun.at(13, 0),
        shapes: [
          "2,-2 -6,13 -20,17 -17,2",
          "-2,-2 6,13 20,17 17,2",
          "1,4 -13,-3 -14,-15 -5,-14",
          "-1,4 13,-3 14,-15 5,-14",
        ],
      },
    ],
  },
]
