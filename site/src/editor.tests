import test_tabs
import ./fixtures { outvoted_strollers }
import ./pages { budget_field, open_club }

with test_tabs

test "the browser asks before a reload takes an entry in any field of a form" {
  set_time_limit(120s)
  (form, field, entry) = each(
    ("Budget", "Name", "Trampers"),
    ("Budget", budget_field, "ten"),
    ("Budget", "Currency", "euro"),
    ("Add an outing", "Name", "Caves"),
    ("Add an outing", "Date", "2027-06-01"),
    ("Add an outing", "Cost of the bus ($)", "10"),
    ("Add an outing", "Terrain", "summit"),
    ("Ed: 0 outings", "Name", "Edda"),
  )
  tab = open_club(outvoted_strollers())
  tab.click(form)
  tab.type(field, entry)
  tab.reload()
  expect tab.browser_messages() == ["Leave site?"]
}

test "it doesn't ask about a form that's saved, canceled or untouched" {
  set_time_limit(120s)
  tab = open_club(outvoted_strollers())
  tab.click("Budget")
  tab.type("Name", "Trampers")
  tab.click(each("Save", "Cancel"))
  if each(false, true) { tab.click("Budget") }
  tab.reload()
  expect tab.browser_messages().is_empty()
}
