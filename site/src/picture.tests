// Reads the shop off the page as it's shown, for the page tests to share. It has no tests of its
// own.
import test_tabs { BrowserTab, css }
import ./player { shopper }
import ./rules/geometry { Point, Segment, direction, point, segment }
import ./rules/light { Beam }
import ./rules/shop { Basilisk, Mirror, Shelf, Shop }

pub fn numbers_in(tab: BrowserTab, target: Str, attribute: Str) -> List<F64> {
  var text = tab.attribute(target, attribute) else panic("{target} has no {attribute}")
  for mark in ["(", ")", ",", "%", ":", "M", "L"] { text = text.replace(mark, " ") }
  text.words().list().filter_map(word => word.to_float())
}

pub fn points_in(tab: BrowserTab, target: Str) -> List<Point> {
  numbers = numbers_in(tab, target, "points")
  List.filled_by(numbers.size / 2, at => as_shown(tab, point(numbers[2 * at], numbers[2 * at + 1])))
}

// Where a point of the drawing ends up, once the room has been flipped.
pub fn as_shown(tab: BrowserTab, spot: Point) -> Point {
  [x, y, across, down] = numbers_in(tab, css(".room"), "transform") else panic("it isn't placed")
  point(x + across * spot.x, y + down * spot.y)
}

pub fn drawn_piece(tab: BrowserTab, kind: Str, index: Int, part: Str) -> Segment {
  group = ":nth-child({index + 1} of {kind})"
  [x, y, degrees] = numbers_in(tab, css(group), "transform") else panic("it isn't placed")
  length = numbers_in(tab, css("{group} {part}"), "width")[0]
  (start, along) = (point(x, y), direction(degrees))
  piece = segment(as_shown(tab, start), as_shown(tab, start + along * length))

  // A mirror's glass is drawn on its right, which a flip may have turned into its left.
  glass_side = as_shown(tab, start + along.quarter_turn())
  if piece.side_of(glass_side) > 0.0 { piece } else { segment(piece.to, piece.from) }
}

pub fn drawn_shop(tab: BrowserTab) -> Shop {
  [x, y, heading] = numbers_in(tab, css(".basilisk"), "transform") else panic("it isn't placed")
  (eye, ahead) = (as_shown(tab, point(x, y)), as_shown(tab, point(x, y) + direction(heading)))
  Shop {
    basilisk: Basilisk { eye, heading: (ahead - eye).degrees() },
    mirrors: List.filled_by(tab.count(css(".mirror")), i => Mirror {
      glass: drawn_piece(tab, ".mirror", i, ".glass"),
    }),
    shelves: List.filled_by(tab.count(css(".shelf")), i => Shelf {
      spine: drawn_piece(tab, ".shelf", i, ".wood"),
    }),
  }
}

// A style's properties change places when only one of them is set again.
fn percent_in(style: Str, property: Str) -> F64 {
  rest = style.cut_text("{property}:").1 else panic("it has no {property}")
  rest.cut('%').0.trim().to_float() else panic("its {property} isn't a percentage")
}

pub fn drawn_shoppers(tab: BrowserTab) -> List<Point> {
  [left, top, width, height] = numbers_in(tab, css(".stage > svg"), "viewBox") else panic("no box")
  List.filled_by(tab.count(css(".shopper")), i => {
    style = tab.attribute(shopper(i + 1), "style") else ""
    (x, y) = (percent_in(style, "left"), percent_in(style, "top"))
    point(left + width * x / 100.0, top + height * y / 100.0)
  })
}

fn drawn_beams(tab: BrowserTab) -> List<Beam> {
  List.filled_by(tab.count(css(".beam")), i => {
    corners = points_in(tab, css(":nth-child({i + 1} of .beam)"))
    Beam { source: corners[0], window: segment(corners[1], corners[0]), bounces: 0, corners }
  })
}

pub fn lit_places(tab: BrowserTab, places: [Point]) -> List<Point> {
  beams = drawn_beams(tab)
  places.filter(place => beams.any(beam => beam.covers(place)))
}

// The discs that these round parts cover, as their middles and radii in the shop's centimeters.
pub fn drawn_discs(tab: BrowserTab, selector: Str) -> List<(Point, F64)> {
  frame = tab.bounding_box(css(".stage > svg"))
  scale = 828.0 / frame.width
  tab.bounding_boxes(css(selector)).map(box => {
    middle = point(box.x + box.width / 2.0 - frame.x, box.y + box.height / 2.0 - frame.y)
    (middle * scale - point(14.0, 14.0), max(box.width, box.height) / 2.0 * scale)
  })
}

// These attributes of an element and of all that's inside it, to compare with another's.
pub fn markup(tab: BrowserTab, selector: Str, attributes: [Text]) -> Text {
  var text = ""
  for name in attributes { text.add(" {tab.attribute(css(selector), name) else "-"}") }
  for child in 1..=tab.count(css("{selector} > *")) {
    text.add(" ({markup(tab, "{selector} > :nth-child({child})", attributes)})")
  }

  text
}

pub fn rounded(spot: Point) -> (Int, Int) {
  (spot.x.round().to_int_clamped(), spot.y.round().to_int_clamped())
}
