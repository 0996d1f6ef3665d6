// The Sound button. Nothing tests how the sounds sound.
import test_tabs { open_tab }

with test_tabs

test "sound stays off once it's turned off" {
  tab = open_tab("/")
  expect tab.attribute("Sound", "aria-pressed") == "true"
  tab.click("Sound")
  tab.reload()
  expect tab.attribute("Sound", "aria-pressed") == "false"
}

test "sound goes off in another open tab too, and no wall is saved for it" {
  (first, second) = (open_tab("/?wall=1"), open_tab("/?wall=2"))
  first.click("Sound")
  expect second.attribute("Sound", "aria-pressed") == "false"
  expect second.stored_keys(:local) == ["sound"]
}
