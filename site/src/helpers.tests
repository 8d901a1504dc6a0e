import ./level { Circle, Level, Stock }

// A wide, bare table, with a box that never runs out.
pub const meadow = Level {
  id: "meadow",
  name: "Meadow",
  blurb: "",
  stock: Stock { curves: 99, straights: 99, shorts: 99, ramps: 99 },
  tabletop: Circle { x: 0, y: 0, radius: 500 },
}
