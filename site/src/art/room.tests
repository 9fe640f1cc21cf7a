import test_tabs { BrowserTab, css, open_tab }
import ../rules/geometry { Point, point }
import ./lessons

with test_tabs

// The left, top, right and bottom edges of a box round the points.
fn extent(points: [Point]) -> List<F64> {
  (across, down) = (points.map(it => it.x), points.map(it => it.y))
  [across.min(), down.min(), across.max(), down.max()].map(edge => edge else panic("no points"))
}

// A gleam is only light, which the floor shows through.
fn solid_corners(tab: BrowserTab, figure: Int, piece: Str) -> List<Point> {
  picture = "figure:nth-of-type({figure}) > svg"
  frame = tab.bounding_box(css(picture))
  var corners = List<Point>()
  for box in tab.bounding_boxes(css("{picture} {piece} > :not(.gleam)")) {
    corner = point(box.x - frame.x, box.y - frame.y)
    corners.extend([corner, corner + point(box.width, box.height)])
  }

  corners.map(corner => corner * (400.0 / frame.width))
}

// The rules' pictures use the shop's own furniture, and set it square to the page.
test "furniture looks solid just where it stops the gaze, to within a sight line's width" {
  (figure, piece, edges) = each(
    (1, ".shelf", lessons.shadows.shop.shelves[0].sides().map(side => side)),
    (2, ".mirror", lessons.angles.shop.mirrors.map(mirror => mirror.glass)),
  )
  tab = open_tab("/")
  tab.click("Open the shop")
  drawn = extent(solid_corners(tab, figure, piece))
  for side, real in extent(edges.flat_map(edge => [edge.from, edge.to])) {
    expect (drawn[side] - real).abs() < 3.1
  }
}
