// A shop that's simple enough to work out by hand. The basilisk looks right, and three mirrors at
// 45 degrees pass its gaze down, then left, then up.
//
//          x = 100    300        600
//   y = 100            B → → → →  \ 0
//             ↑      ▬▬▬▬▬▬▬      ↓
//   y = 500 2 \  ← ← ← ← ← ← ← ←  / 1
import ./geometry { point, segment }
import ./shop { Basilisk, Mirror, Shelf, Shop }

pub fn periscope() -> Shop {
  Shop {
    basilisk: Basilisk { eye: point(300.0, 100.0), heading: 0.0 },
    mirrors: [
      Mirror { glass: segment(point(560.0, 60.0), point(640.0, 140.0)) },
      Mirror { glass: segment(point(640.0, 460.0), point(560.0, 540.0)) },
      Mirror { glass: segment(point(140.0, 540.0), point(60.0, 460.0)) },
    ],
    shelves: [Shelf { spine: segment(point(280.0, 300.0), point(500.0, 300.0)) }],
  }
}
