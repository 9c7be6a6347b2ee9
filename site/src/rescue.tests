import test_tabs { css }
import ./fixtures { five_walkers }
import ./pages { open_club }

with test_tabs

test "while changes aren't saved, the page says so and the browser asks before a reload" {
  tab = open_club(five_walkers())
  tab.click("Members' ticks")
  tab.set_storage_full(true)
  tab.click("Di: Peak, May 1")

  is_still_full = each(true, false)
  tab.set_storage_full(is_still_full)
  tab.click("Ed: Peak, May 1")
  expect tab.is_visible(css("main > .alert", showing: "couldn't save")) == is_still_full
  tab.reload()
  expect tab.browser_messages().has("Leave site?") == is_still_full
}
