import test_tabs
import ./player { first_round, step }

test "the sound stays off after a reload" with test_tabs {
  tab = first_round()
  tab.click("Turn sound off")
  tab.reload()
  for label in ["Open the shop", "I’m ready", "Turn sound on"] { step(tab, label) }
  expect tab.is_visible("Turn sound off")
}
