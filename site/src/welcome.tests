import test_tabs { BrowserTab, css, open_blank_tab, open_tab, wait }
import ./player { quiet_tab, saved_list, step, steps, text_of }

with test_tabs

test "the first screen plays a round by itself" {
  tab = open_tab("/")
  tab.set_frame_rate(4)
  wait(8s)
  expect tab.count(css(".demo .stone")) == 1 and tab.count(css(".demo .blindfold")) == 2
  step(tab, "Open the shop")
  tab.click("I’m ready")
  expect text_of(tab, ".clock") == "20 s" and tab.count(css(".stone")) == 0
}

test "the first screen is still for someone who asks for less motion" {
  tab = open_blank_tab()
  tab.set_reduced_motion(true)
  tab.visit("/")
  expect tab.count(css(".demo .stone")) == 3
}

test "with the clock switched off, the basilisk waits" {
  tab = open_tab("/")
  tab.click("Against the clock")
  step(tab, "Open the shop")
  tab.click("I’m ready")
  wait(5m)
  expect text_of(tab, ".advance") == "Glasses off!" and tab.count(css(".clock")) == 0
}

fn first_shop(tab: BrowserTab, address: Str, button: Str) -> Text? {
  tab.visit(address)
  step(tab, button)
  tab.click("I’m ready")
  tab.attribute(css(".stage .basilisk"), "transform")
}

test "a link repeats its shops, and so does a day" {
  set_time_limit(120s)
  tab = open_blank_tab()
  linked = first_shop(tab, "/?shift=42", "Open the shop")
  expect linked == first_shop(tab, "/?shift=42", "Open the shop")
  expect linked != first_shop(tab, "/?shift=43", "Open the shop")

  today = first_shop(tab, "/", "Today’s shift")
  expect today == first_shop(tab, "/?shift=42", "Today’s shift")
  wait(24h)
  expect today != first_shop(tab, "/", "Today’s shift")
}

const unreadable = "This link's shift number can't be read, so you'll get a random shift."

test "a link with a stray full stop says that it can't be read" {
  expect open_tab("/?shift=42.").is_visible(unreadable)
}

fn invitation(shift: Int) -> Text {
  "This link is for shift {shift}, which has the same eight shops for everyone."
}

test "a link's number is announced, and any damage to it is too" (shift: u32, place: u8, mark: u8) {
  set_time_limit(120s)
  digits = "{shift}"
  tab = open_tab("/?shift={digits}")
  expect text_of(tab, ".choices p") == invitation(shift)

  // A digit or a sign may make another number.
  if mark is '0'..='9' | '+' | '-' { return }
  at = Int(place) % (digits.size + 1)
  tab.visit("/?shift={digits[..at]}%{Int(mark).hex(2)}{digits[at..]}")
  expect text_of(tab, ".choices p") == unreadable
}

test "a link that can't be read says so, and the shop still opens" {
  set_time_limit(120s)
  tab = open_tab(
    "/?shift{each("=42.", "=42)", "=abc", "=x", "=-1", "=4294967296", "=42%", "=", "")}"
  )
  expect text_of(tab, ".choices p") == unreadable
  tab.click("Open the shop")
  expect text_of(tab, ".brief h2") == "The little round ones"
}

test "a link that can be read deals the shift that it announces" {
  set_time_limit(120s)
  (written, shift) =
    each(("42", 42), ("007", 7), ("4294967295", 4294967295), ("%2B42", 42), ("-0", 0))
  tab = quiet_tab(link: "/?shift={written}")
  expect text_of(tab, ".choices p") == invitation(shift)
  steps(tab, ["Open the shop", "I’m ready", "Glasses off!"])
  expect tab.stored(:local, "practice-list") == saved_list([(shift, 1)])
}

test "a link that gives no shift says nothing of one" {
  expect text_of(open_tab(each("/", "/?from=42.")), ".choices p") == ""
}
