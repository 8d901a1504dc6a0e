// The boxes that a player can open, from the easiest to the hardest.
import ./level { Circle, Level, Station, Stock }
import ./pieces { row }

pub const all: List<Level> = [
  Level {
    id: "first-climb",
    name: "First Climb",
    blurb: "Half of the line is down. Bring it back to the flag with what's left in the box.",
    stock: Stock { curves: 8, straights: 4, ramps: 2 },
    tabletop: Circle { x: 20, y: 30, radius: 70 },
    stations: [
      Station { name: "Valley", x: 10, y: 12, height: 0 },
      Station { name: "Larch Halt", x: 73, y: 30, height: 1 },
    ],
    peaks: [Circle { x: 4, y: 80, radius: 15 }, Circle { x: 34, y: 82, radius: 15 }],
    lakes: [Circle { x: 30, y: 34, radius: 14 }],
    opening: row("SULLSLL"),
    lid: row("SULLSLLSDLLSLL"),
  },
  Level {
    id: "last-gap",
    name: "The Last Gap",
    blurb: "Every piece is down, and it very nearly fits. Pushing won't help, but moving one curve will.",
    stock: Stock { curves: 14, straights: 2, ramps: 4 },
    tabletop: Circle { x: -20, y: 48, radius: 92 },
    stations: [
      Station { name: "Sawmill", x: 10, y: 12, height: 0 },
      Station { name: "Belvedere", x: 4, y: 80, height: 2 },
    ],
    peaks: [
      Circle { x: 32, y: 98, radius: 18 },
      Circle { x: -8, y: 119, radius: 18 },
      Circle { x: 50, y: 66, radius: 15 },
    ],
    lakes: [Circle { x: -54, y: -4, radius: 19 }],
    opening: row("SLLLUUSDDLLLLLRRLRLL"),
    lid: row("SLLLUULSDDLLLLLRRRLL"),
  },
  Level {
    id: "round-the-lake",
    name: "Round the Lake",
    blurb: "Eight curves make a full circle. This box has twelve, so two must bend the other way.",
    stock: Stock { curves: 12, straights: 2, ramps: 4 },
    tabletop: Circle { x: 10, y: 40, radius: 82 },
    stations: [
      Station { name: "Lakeside", x: 10, y: 12, height: 0 },
      Station { name: "Cowbell", x: 72, y: 22, height: 1 },
      Station { name: "High Hut", x: -44, y: 82, height: 2 },
    ],
    peaks: [Circle { x: 52, y: 74, radius: 22 }, Circle { x: 18, y: 103, radius: 16 }],
    lakes: [Circle { x: -10, y: 42, radius: 20 }],
    opening: row("S"),
    lid: row("SULLLLRRLLULLDSLLD"),
  },
  Level {
    id: "over-and-under",
    name: "Over and Under",
    blurb: "A figure of eight has to cross itself. Be two steps up by the time that it does.",
    stock: Stock { curves: 14, straights: 4, ramps: 4 },
    tabletop: Circle { x: 24, y: -4, radius: 92 },
    stations: [
      Station { name: "Old Bridge", x: 2, y: -12, height: 0 },
      Station { name: "Viaduct", x: 24, y: -30, height: 2 },
      Station { name: "Gentian", x: -52, y: 22, height: 1 },
    ],
    peaks: [
      Circle { x: 54, y: 50, radius: 23 },
      Circle { x: -12, y: 20, radius: 14 },
      Circle { x: 18, y: 68, radius: 17 },
    ],
    lakes: [Circle { x: -12, y: -54, radius: 20 }],
    opening: row("SS"),
    lid: row("SSLRRRURRRUSRSLLDLLLLD"),
  },
  Level {
    id: "short-measure",
    name: "Short Measure",
    blurb: "Two short straights make a long one, but only if they point the same way.",
    stock: Stock { curves: 16, straights: 2, shorts: 2, ramps: 6 },
    tabletop: Circle { x: 10, y: 4, radius: 86 },
    stations: [
      Station { name: "Dairy", x: 8, y: -12, height: 0 },
      Station { name: "Marmot", x: -4, y: 74, height: 1 },
      Station { name: "Windy Ledge", x: 72, y: -20, height: 3 },
      Station { name: "Chapel", x: -52, y: -20, height: 1 },
    ],
    peaks: [Circle { x: -46, y: 40, radius: 18 }, Circle { x: 54, y: 52, radius: 18 }],
    lakes: [Circle { x: 10, y: -56, radius: 18 }],
    opening: row("S"),
    lid: row("SLLLUsLLLLLURUsRRRDSDRRRRD"),
  },
  Level {
    id: "spiral",
    name: "The Spiral",
    blurb: "There's no room to climb straight up. Wind once round the peak, and then round again.",
    stock: Stock { curves: 16, straights: 8, ramps: 6 },
    tabletop: Circle { x: -4, y: 50, radius: 88 },
    stations: [
      Station { name: "Gorge", x: 8, y: -12, height: 0 },
      Station { name: "Hermitage", x: -41, y: 50, height: 1 },
      Station { name: "Glacier", x: 10, y: 106, height: 3 },
      Station { name: "Ibex", x: -66, y: 66, height: 2 },
    ],
    peaks: [Circle { x: -2, y: 42, radius: 16 }, Circle { x: -40, y: 113, radius: 14 }],
    lakes: [Circle { x: 58, y: 52, radius: 16 }],
    opening: row("S"),
    lid: row("SLLLUSLLLLULSLLUSLLSSDLLSDLSLD"),
  },
  Level {
    id: "summit",
    name: "The Summit Line",
    blurb: "Thirty-six pieces, five stations and four steps to climb.",
    stock: Stock { curves: 22, straights: 4, shorts: 2, ramps: 8 },
    tabletop: Circle { x: 2, y: 5, radius: 104 },
    stations: [
      Station { name: "Base Camp", x: 8, y: -12, height: 0 },
      Station { name: "Pinewood", x: 92, y: 26, height: 1 },
      Station { name: "Snowline", x: 46, y: -47, height: 3 },
      Station { name: "Summit", x: 32, y: 67, height: 4 },
      Station { name: "Echo Wall", x: -89, y: -20, height: 2 },
    ],
    peaks: [Circle { x: -36, y: 54, radius: 28 }, Circle { x: 0, y: 88, radius: 17 }],
    lakes: [Circle { x: -8, y: -60, radius: 22 }],
    opening: row("SS"),
    lid: row("SSULLsLLLULUsLLLLLRULLLDSSRDLLLLLDDR"),
  },
]

// Looks onward from the current box, and then goes back for any that were skipped.
pub fn next_unfinished(current: Level, finished: [Text]) -> Level? {
  at = try all.find_where(level => level.id == current.id)
  (all[at + 1..] + all[..at]).first_where(level => not finished.has(level.id))
}
