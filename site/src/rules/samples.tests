// A shop that's simple enough to work out by hand. The basilisk looks right, and three mirrors at
// 45 degrees pass its gaze down, then left, then up.
//
//          x = 100    300        600
//   y = 100            B → → → →  \ 0
//             ↑      ▬▬▬▬▬▬▬      ↓
//   y = 500 2 \  ← ← ← ← ← ← ← ←  / 1
import random
import ./fittings { Fitting }
import ./floor_plan
import ./geometry { point, segment }
import ./puzzle { Puzzle }
import ./shop { Basilisk, Mirror, Shelf, Shop, Spot }
import ./sight { Sight }

pub fn periscope() -> Shop {
  Shop {
    basilisk: Basilisk { eye: point(300.0, 100.0), heading: 0.0 },
    mirrors: [
      Mirror { glass: segment(point(560.0, 60.0), point(640.0, 140.0)) },
      Mirror { glass: segment(point(640.0, 460.0), point(560.0, 540.0)) },
      Mirror { glass: segment(point(140.0, 540.0), point(60.0, 460.0)) },
    ],
    shelves: [Shelf { spine: segment(point(280.0, 300.0), point(500.0, 300.0)) }],
  }
}

// The periscope with a limit of two bounces, six shoppers and one spare blindfold.
pub fn periscope_puzzle() -> Puzzle {
  spots = [
    Spot { x: 450, y: 100 },  // In the direct gaze.
    Spot { x: 600, y: 440 },  // One bounce away.
    Spot { x: 300, y: 500 },  // Two bounces away.
    Spot { x: 100, y: 200 },  // Three bounces away, which is one too many.
    Spot { x: 480, y: 360 },  // Behind the shelf.
    Spot { x: 220, y: 60 },   // Behind the basilisk.
  ]
  Puzzle.checked(Sight(periscope(), 2), spots, 1) else panic("the sample is borderline")
}

pub fn random_shop(fitting: Fitting, seed: u32) -> Shop {
  var rng = random.new(seed)
  loop {
    if floor_plan.furnish(fitting, edit rng) is some(shop) { return shop }
  }
}
