// What's in view in small windows.
import test_tabs { BoundingBox, BrowserTab, css, open_blank_tab, wait }
import ./player { sample_link, saved_list, shopper, step, text_of }

with test_tabs

data Phone { tab: BrowserTab, width: Int, height: Int }

fn phone_of(size: (Int, Int), to_practice: [(Int, Int)] = []) -> Phone {
  tab = open_blank_tab()
  tab.add_touch_screen()
  tab.resize(size.0, size.1)
  tab.store(:local, "is-muted", "true")
  tab.store(:local, "practice-list", saved_list(to_practice))
  tab.visit(sample_link)
  tab.set_frame_rate(4)
  Phone { tab, width: size.0, height: size.1 }
}

fn Phone.tap(self, targets: [Text]) {
  for target in targets {
    @tab.tap(target)
    wait(500ms)
  }
}

// The finger starts just inside what shows of the part, and stops at the window's edge.
fn Phone.swipe(self, part: Str, down: F64) {
  (box, height) = (@tab.bounding_box(css(part)), F64(@height))
  start = if down > 0.0 { max(box.y, 0.0) + 20.0 } else { min(box.y + box.height, height) - 20.0 }
  @tab.finger_down(css(part), 20.0, start - box.y)
  @tab.finger_move(css(part), 20.0, (start + down).clamp(1.0, height - 1.0) - box.y)
  @tab.finger_up()
}

// A browser scrolls by whole pixels.
fn is_inside(box: BoundingBox, frame: BoundingBox) -> Bool {
  frame.x - 1.0 < box.x
    and frame.y - 1.0 < box.y
    and box.x + box.width < frame.x + frame.width + 1.0
    and box.y + box.height < frame.y + frame.height + 1.0
}

// The panel of details cuts off what it has no room for.
fn Phone.shows(self, part: Str) -> Bool {
  window = BoundingBox { x: 0.0, y: 0.0, width: F64(@width), height: F64(@height) }
  frame = if @tab.count(css(".details {part}")) > 0 {
    @tab.bounding_box(css(".details"))
  } else {
    window
  }

  @tab.bounding_boxes(css(part)).all(box => is_inside(box, window) and is_inside(box, frame))
}

// Says which of these parts are cut off, or cover each other.
fn Phone.faults(self, parts: [Text]) -> List<Text> {
  var faults = List<Text>()
  boxes = parts.map(part => @tab.bounding_box(css(part)))
  for i, part in parts {
    if not @shows(part) { faults.push("{part} is cut off at {@width} × {@height}") }
    for earlier in 0..i {
      if boxes[i].overlaps(boxes[earlier]) { faults.push("{part} covers {parts[earlier]}") }
    }
  }

  faults
}

const of_a_try: List<Text> = [".stage", ".limit", ".advance", ".tools"]
const of_a_pair = of_a_try + [".clock"]

const of_a_review: List<Text> = [
  ".stage", ".review h3", ".explanation", ".waves", ".steps", ".tools",
]

fn short_screen() -> (Int, Int) {
  each((568, 270), (640, 280), (640, 360), (640, 600), (667, 331), (320, 454), (375, 553))
}

test "a pair can be played on a short screen with no scrolling, even after a pause" {
  set_time_limit(120s)
  phone = phone_of(short_screen())
  phone.tap(["Open the shop", "I’m ready"])
  expect phone.faults(of_a_pair) == []
  phone.tap(["Pause and see the rules", "Carry on"])
  for target in [shopper(2), shopper(3), "Glasses off!", "Skip ahead"] {
    expect phone.faults(of_a_pair) == []
    phone.tap([target])
  }

  expect text_of(phone.tab, ".review h3") == "Flawless!"
}

test "a try fits a short screen" {
  set_time_limit(120s)
  phone = phone_of(short_screen(), to_practice: [(7, 1)])
  phone.tap(["Practice (1)"])
  expect phone.faults(of_a_try) == []
}

test "on a phone that's on its side, a review is all in view when the time runs out" {
  set_time_limit(120s)
  phone = phone_of(each((640, 360), (667, 375), (844, 390)))
  phone.tap(["Open the shop", "I’m ready"])
  phone.swipe(".stage", 245.0)
  wait(25s)
  expect text_of(phone.tab, ".score b, .advance") == "−200 | Next pair" and phone.shows(".advance")
  phone.tap([shopper(1)])
  expect text_of(phone.tab, ".review h3") == "2 statues. It wears off."
  expect text_of(phone.tab, ".explanation").ends_with("A mirror is in the way.")
  expect phone.faults(of_a_review) == []

  phone.swipe(".stage", 200.0)
  expect text_of(phone.tab, ".explanation").starts_with("Someone standing here")
  expect phone.faults(of_a_review) == []
}
