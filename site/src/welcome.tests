import test_tabs { BrowserTab, css, open_blank_tab, open_tab, wait }
import ./player { step, text_of }

with test_tabs

test "the first screen plays a round by itself" {
  tab = open_tab("/")
  tab.set_frame_rate(4)
  wait(8s)
  expect tab.count(css(".demo .stone")) == 1 and tab.count(css(".demo .blindfold")) == 2
  step(tab, "Open the shop")
  tab.click("I’m ready")
  expect text_of(tab, ".clock") == "20 s" and tab.count(css(".stone")) == 0
}

test "the first screen is still for someone who asks for less motion" {
  tab = open_blank_tab()
  tab.set_reduced_motion(true)
  tab.visit("/")
  expect tab.count(css(".demo .stone")) == 3
}

test "with the clock switched off, the basilisk waits" {
  tab = open_tab("/")
  tab.click("Against the clock")
  step(tab, "Open the shop")
  tab.click("I’m ready")
  wait(5m)
  expect text_of(tab, ".advance") == "Glasses off!" and tab.count(css(".clock")) == 0
}

fn first_shop(tab: BrowserTab, address: Str, button: Str) -> Text? {
  tab.visit(address)
  step(tab, button)
  tab.click("I’m ready")
  tab.attribute(css(".stage .basilisk"), "transform")
}

test "a link repeats its shops, and so does a day" {
  set_time_limit(120s)
  tab = open_blank_tab()
  linked = first_shop(tab, "/?shift=42", "Open the shop")
  expect linked == first_shop(tab, "/?shift=42", "Open the shop")
  expect linked != first_shop(tab, "/?shift=43", "Open the shop")

  today = first_shop(tab, "/", "Today’s shift")
  expect today == first_shop(tab, "/?shift=42", "Today’s shift")
  wait(24h)
  expect today != first_shop(tab, "/", "Today’s shift")
}

test "a link that names no shift is ignored" {
  set_time_limit(120s)
  (shift, invitations) =
    each(("42", 1), ("4294967295", 1), ("4294967296", 0), ("-1", 0), ("x", 0), ("", 0))
  tab = open_tab("/?shift={shift}")
  expect tab.count(css(".invitation")) == invitations
  tab.click("Open the shop")
  expect text_of(tab, ".brief h2") == "The little round ones"
}

const unreadable = "This link's shift number can't be read, so you'll get a random shift."

test "a link with a stray full stop says that it can't be read" {
  expect open_tab("/?shift=42.").is_visible(unreadable)
}
