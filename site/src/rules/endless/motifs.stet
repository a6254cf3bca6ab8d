// The themes that symmetrical pictures are variations on. Each gives the right half of a figure.
import ./limb { Form, Limb }
import ../space { point }

// A limb that lies along the middle takes one shard, and any other takes two. The limbs take seven
// in all, and the first few take four.
pub data Motif { name: Text, limbs: List<Limb> }

fn middle(form: Form, root: F64, tip: F64, width: F64) -> Limb {
  Limb { root: point(0.0, root), tip: point(0.0, tip), width, form }
}

fn pair(form: Form, root: (F64, F64), tip: (F64, F64), width: F64) -> Limb {
  Limb { root: point(root.0, root.1), tip: point(tip.0, tip.1), width, form }
}

// Puzzles take these in turn, so each is unlike the next, and the last is unlike the first.
pub const all: List<Motif> = [
  Motif {
    name: "Mask",
    limbs: [
      middle(:blade, 10.0, -19.0, 26.0),
      pair(:blade, (6.0, 6.0), (19.0, 20.0), 9.0),
      middle(:leaf, -2.0, -15.0, 9.0),
      pair(:leaf, (2.0, 1.0), (14.0, 5.0), 7.0),
      middle(:leaf, 5.0, 22.0, 8.0),
    ],
  },
  Motif {
    name: "Moth",
    limbs: [
      pair(:fan, (-2.0, -1.0), (22.0, 13.0), 17.0),
      pair(:leaf, (-2.0, 2.0), (15.0, -18.0), 13.0),
      middle(:leaf, 14.0, -16.0, 7.0),
      pair(:leaf, (8.0, 4.0), (20.0, 12.0), 8.0),
    ],
  },
  Motif {
    name: "Rocket",
    limbs: [
      middle(:blade, -10.0, 21.0, 15.0),
      pair(:leaf, (2.0, 2.0), (18.0, -19.0), 10.0),
      middle(:blade, -6.0, -22.0, 9.0),
      middle(:leaf, 0.0, 13.0, 9.0),
      pair(:blade, (5.0, -9.0), (8.0, 9.0), 7.0),
    ],
  },
  Motif {
    name: "Crab",
    limbs: [
      middle(:block, -11.0, 5.0, 28.0),
      pair(:fan, (8.0, -2.0), (20.0, 18.0), 10.0),
      middle(:fan, -1.0, -13.0, 12.0),
      pair(:blade, (6.0, -4.0), (27.0, -13.0), 7.0),
      middle(:blade, -3.0, 12.0, 11.0),
    ],
  },
  Motif {
    name: "Goblet",
    limbs: [
      middle(:fan, -5.0, 19.0, 24.0),
      middle(:fan, 1.0, -20.0, 19.0),
      pair(:leaf, (4.0, 3.0), (22.0, 17.0), 8.0),
      middle(:leaf, 2.0, 16.0, 10.0),
      pair(:leaf, (0.0, -17.0), (21.0, -9.0), 8.0),
    ],
  },
  Motif {
    name: "Lotus",
    limbs: [
      middle(:leaf, -13.0, 18.0, 14.0),
      pair(:leaf, (-1.0, -12.0), (24.0, 3.0), 12.0),
      middle(:block, -8.0, -19.0, 23.0),
      pair(:leaf, (-1.0, -11.0), (15.0, 15.0), 10.0),
      middle(:leaf, -9.0, 6.0, 8.0),
    ],
  },
  Motif {
    name: "Hare",
    limbs: [
      middle(:block, 3.0, -20.0, 23.0),
      pair(:leaf, (4.0, -3.0), (12.0, 22.0), 9.0),
      middle(:fan, -17.0, -7.0, 11.0),
      pair(:leaf, (3.0, -11.0), (23.0, -14.0), 7.0),
      middle(:leaf, -7.0, 7.0, 9.0),
    ],
  },
  Motif {
    name: "Bird",
    limbs: [
      middle(:leaf, -11.0, 17.0, 11.0),
      pair(:blade, (1.0, 2.0), (27.0, 11.0), 13.0),
      middle(:fan, -3.0, -20.0, 17.0),
      pair(:leaf, (-1.0, 4.0), (21.0, -6.0), 9.0),
      middle(:blade, 9.0, 22.0, 10.0),
    ],
  },
  Motif {
    name: "Anchor",
    limbs: [
      middle(:block, 21.0, -12.0, 8.0),
      pair(:leaf, (-3.0, -15.0), (24.0, -1.0), 11.0),
      middle(:block, 8.0, 16.0, 26.0),
      middle(:blade, -8.0, -22.0, 15.0),
      pair(:blade, (17.0, -8.0), (22.0, 8.0), 9.0),
    ],
  },
  Motif {
    name: "Beetle",
    limbs: [
      pair(:leaf, (0.0, 9.0), (9.0, -21.0), 15.0),
      pair(:blade, (0.0, 3.0), (13.0, 21.0), 8.0),
      middle(:block, -1.0, 12.0, 15.0),
      pair(:leaf, (4.0, 2.0), (26.0, -3.0), 7.0),
    ],
  },
  Motif {
    name: "Crown",
    limbs: [
      middle(:block, -16.0, -5.0, 30.0),
      middle(:blade, -9.0, 19.0, 13.0),
      pair(:blade, (9.0, -10.0), (23.0, 13.0), 11.0),
      middle(:leaf, -17.0, -2.0, 10.0),
      pair(:leaf, (3.0, -12.0), (12.0, 11.0), 8.0),
    ],
  },
  Motif {
    name: "Pine",
    limbs: [
      middle(:blade, 3.0, 22.0, 21.0),
      pair(:leaf, (-2.0, 7.0), (23.0, -9.0), 13.0),
      middle(:block, 6.0, -21.0, 9.0),
      pair(:leaf, (-2.0, -3.0), (20.0, -18.0), 9.0),
      middle(:leaf, 1.0, 15.0, 8.0),
    ],
  },
  Motif {
    name: "Angel",
    limbs: [
      middle(:fan, 11.0, -19.0, 24.0),
      middle(:leaf, 5.0, 21.0, 11.0),
      pair(:fan, (1.0, 2.0), (22.0, 15.0), 13.0),
      middle(:leaf, 2.0, -15.0, 9.0),
      pair(:leaf, (1.0, 5.0), (22.0, -5.0), 8.0),
    ],
  },
]
