import test_tabs { BrowserTab, css }
import ./fixtures { peak_ridge_and_woods }
import ./pages { add_outing, open_club, open_outing, pick, remove_outing, slide }

expect format_money(4500_00, :dollar) == "$4,500"
expect format_money(1234_05, :euro) == "€1,234.05"
expect format_money(0, :pound) == "£0"

expect headline(0, 0) == "Nobody has joined yet"
expect headline(0, 5) == "Everyone has an outing to join"
expect headline(1, 5) == "1 of 5 members has nothing to join"
expect headline(2, 5) == "2 of 5 members have nothing to join"

// Reads back each place that shows a date. `year` is what should follow the day of the month.
fn expect_dates(tab: BrowserTab, year: Str) {
  slide(tab, 0)
  expect tab.texts(css(".when"))[0] == "Sat, May 1{year}"
  expect tab.texts(css(".suggestion:has(.caveat) b")) == ["Move Woods to May 15{year}"]
  open_outing(tab, "Peak")
  expect tab.texts(css("dialog .terrain")) == ["Hills · Sat, May 1{year} · $60"]
  tab.click("Close")

  tab.click("Members' ticks")
  expect tab.texts(css(".upright small"))[0] == "May 1{year}"
  expect tab.is_checked("Ann: Peak, May 1{year}")
  tab.click("Ann")
  expect tab.texts(css(".choices span"))[0] == "Peak, May 1{year}"
  tab.click("Cancel")

  slide(tab, 100)
  tab.click("The count")
  tab.click("Next round")
  expect tab.texts(css(".passed-over b")) == ["Ridge, May 8{year}"]
  tab.click("The season")
  pick(tab, "Copy the program")
  expect tab.copied()?.contains("Sat, May 1, 2027: Peak") == true
}

test "every date has its year just while the outings aren't all in one year" with test_tabs {
  set_time_limit(120s)
  tab = open_club(peak_ridge_and_woods())
  add_outing(tab, "Caves", "2072-05-08", "10")
  expect tab.texts(css(".when")).last() == "Sun, May 8, 2072"
  expect_dates(tab, ", 2027")

  remove_outing(tab, "Caves")
  expect_dates(tab, "")
}
