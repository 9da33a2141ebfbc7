import test_tabs { becomes_true }
import ./driving { open_night }

test "the real synthesizer gets through a whole night" with test_tabs {
  set_time_limit(120s)
  tab = open_night(5)
  tab.tap("mi")
  expect becomes_true(2m, () => tab.is_disabled("do"))
  test_tabs.wait(3s)
}
