import test_tabs { BrowserTab, css, open_tab, role, wait }

with test_tabs

fn begun() -> BrowserTab {
  tab = open_tab("/")
  tab.set_frame_rate(10)
  tab.click("Begin")
  tab
}

fn offered(tab: BrowserTab) -> List<Text> { tab.texts(css(".ready .share")) }

// The pulse takes 0.45 seconds to arrive, and 1.6 to offer each share from 1 unit up.
test "the split on offer sweeps from left to right once the pulse has arrived" {
  tab = begun()
  wait(300ms)
  expect offered(tab).is_empty() and tab.is_visible("the pulse is coming")
  wait(600ms)
  expect offered(tab) == ["28", "72"]
  wait(800ms)
  expect offered(tab) == ["78", "22"]
}

test "the game stands still while it's paused, and pauses when the tab is left" {
  tab = begun()
  wait(900ms)
  tab.press("p")
  wait(3s)
  expect offered(tab) == ["28", "72"]
  tab.click("Resume")
  expect not tab.is_visible("Paused") and tab.is_focused("Fork")
  tab.hide()
  tab.show()
  expect tab.is_visible("Paused")
}
