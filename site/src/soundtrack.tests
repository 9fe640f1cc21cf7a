import test_tabs
import ./player { first_round, steps }

test "the sound stays off after a reload" with test_tabs {
  tab = first_round()
  tab.click("Turn sound off")
  tab.reload()
  steps(tab, ["Open the shop", "I’m ready", "Turn sound on"])
  expect tab.is_visible("Turn sound off")
}
