import test_tabs { open_tab }
import ./club { Club }
import ./fixtures { member, outing }
import ./pages { headline, open_club }

with test_tabs

test "the keys undo and redo a tick, and a new change leaves nothing to redo" {
  set_time_limit(120s)
  tab = open_tab("/")
  tab.click("Members' ticks")
  tab.click("Bea Okafor: Raven Crag, May 8")
  for (keys, left_out) in [("ctrl+z", 12), ("ctrl+shift+z", 11), ("ctrl+z", 12)] {
    tab.press(keys)
    expect headline(tab) == "{left_out} of 30 members have nothing to join"
  }

  expect tab.is_enabled("Redo")
  tab.click("Elsa Lind: Raven Crag, May 8")
  expect headline(tab) == "11 of 30 members have nothing to join" and tab.is_disabled("Redo")
}

test "Undo takes back the last 200 changes, and no more" {
  set_time_limit(300s)
  tab = open_club(Club {
    name: "Just Ann",
    budget: 100_00,
    outings: [outing(0, "Peak", 1, 10_00)],
    members: [member(0, "Ann", [])],
  })

  tab.click("Members' ticks")
  box = "Ann: Peak, May 1"
  for _ in 0..201 { tab.click(box) }
  for undone in 1..=200 {
    tab.click("Undo")
    expect tab.is_checked(box) == (undone % 2 == 0)
  }

  expect tab.is_disabled("Undo")
}
