import test_tabs { css }
import ./fixtures { five_walkers }
import ./pages { headline, open_club, slide }

with test_tabs

test "the slider moves money from the vote to the shares" {
  tab = open_club(five_walkers())
  expect headline(tab) == "2 of 5 members have nothing to join"
  expect tab.texts(css(".slider strong")) == ["$500", "$0"]

  slide(tab, 60)
  expect headline(tab) == "2 of 5 members have nothing to join"
  expect tab.texts(css(".slider strong")) == ["$200", "$300"]
  expect tab.texts(css(".slider p small")) == ["40%, most ticks first", "60%, $60 a member"]

  slide(tab, 100)
  expect headline(tab) == "Everyone has an outing to join"
}

test "the slider stays where it was after a reload" {
  tab = open_club(five_walkers(), percent: 35)
  tab.reload()
  expect tab.value("Budget in equal shares") == "35"
}
