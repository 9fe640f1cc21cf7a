// A window of a known size, and what's in view in it, for the page tests to share. It has no tests
// of its own.
import test_tabs { BoundingBox, BrowserTab, css, open_blank_tab, wait }
import ./player { mute, sample_link, saved_list }

pub data Device { tab: BrowserTab, width: Int, height: Int }

// The tab keeps its mouse or its touch screen.
pub fn resized(tab: BrowserTab, size: (Int, Int)) -> Device {
  tab.resize(size.0, size.1)
  Device { tab, width: size.0, height: size.1 }
}

// Opens the sample link's first screen, on a touch screen.
pub fn phone_of(size: (Int, Int), to_practice: [(Int, Int)] = []) -> Device {
  tab = open_blank_tab()
  tab.add_touch_screen()
  phone = resized(tab, size)
  mute(tab)
  tab.store(:local, "practice-list", saved_list(to_practice))
  tab.visit(sample_link)
  tab.set_frame_rate(4)
  phone
}

// This is `steps`, with a finger.
pub fn Device.tap(self, targets: [Text]) {
  for target in targets {
    @tab.tap(target)
    wait(500ms)
  }
}

// The finger starts just inside what shows of the part, and stops at the window's edge.
pub fn Device.swipe(self, part: Str, down: F64) {
  (box, height) = (@tab.bounding_box(css(part)), F64(@height))
  start = if down > 0.0 { max(box.y, 0.0) + 20.0 } else { min(box.y + box.height, height) - 20.0 }

  // A step that named the part itself would first scroll it into view.
  top = @tab.bounding_box(css("main")).y
  @tab.finger_down(css("main"), box.x + 20.0, start - top)
  @tab.finger_move(css("main"), box.x + 20.0, (start + down).clamp(1.0, height - 1.0) - top)
  @tab.finger_up()
}

fn is_inside(box: BoundingBox, frame: BoundingBox, slack: F64) -> Bool {
  frame.x - slack <= box.x
    and frame.y - slack <= box.y
    and box.x + box.width <= frame.x + frame.width + slack
    and box.y + box.height <= frame.y + frame.height + slack
}

// The panel of details cuts off what it has no room for.
fn Device.shows(self, part: Str, box: BoundingBox, slack: F64 = 0.0) -> Bool {
  window = BoundingBox { x: 0.0, y: 0.0, width: F64(@width), height: F64(@height) }
  is_inside(box, window, slack)
    and (@tab.count(css(".details {part}")) == 0
      or is_inside(box, @tab.bounding_box(css(".details")), slack))
}

// Says which of these parts are cut off or cover each other, and whether the page is too wide.
pub fn Device.faults(self, parts: [Text]) -> List<Text> {
  var faults = List<Text>()
  if @tab.overflows_horizontally(css("html")) { faults.push("the page is too wide") }
  boxes = parts.map(part => @tab.bounding_box(css(part)))
  for i, part in parts {
    if not @shows(part, boxes[i]) { faults.push("{part} is cut off") }
    for earlier in 0..i {
      if boxes[i].overlaps(boxes[earlier]) { faults.push("{part} covers {parts[earlier]}") }
    }
  }

  faults.map(fault => "{fault} at {@width} × {@height}")
}

// The finger swipes the lowest thing in view but the shop, where a drag may be trying spots.
pub fn Device.can_reach(self, part: Str) -> Bool {
  for _ in 0..30 {
    // A browser scrolls by whole pixels, so it may stop just short.
    if @shows(part, @tab.bounding_box(css(part)), slack: 0.99) { return true }
    handle = [".details", ".steps", ".brief"].first_where(
      it => @tab.bounding_box(css(it)).y < F64(@height) - 22.0
    ) else return false
    @swipe(handle, -35.0)
  }

  false
}
