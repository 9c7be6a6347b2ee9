// Checks the three rules as a member could, from just what the page shows. It calls none of the
// page's own code.
import test_tabs { BrowserTab, css, wait }

type Sum = Decimal(2)

// `ticks` has an entry for each outing, in the calendar's order.
data Ballot { name: Text, ticks: List<Bool> }
data Card { selector: Text, date: Text, cost: Int, verdict: Text }

pub fn expect_rules_are_kept(tab: BrowserTab) {
  // Random steps can leave a tooltip over a question over a form, or a menu that has lost the
  // focus.
  for _ in 0..3 { tab.press("escape") }
  if tab.is_visible("Save to a file") { tab.press_in("Save to a file", "escape") }

  ballots = read_ballots(tab)
  cards = read_cards(tab)
  chosen = cards.filter(
    card => card.verdict is "Already booked" | "Paid from shares" | "Paid by the vote"
      | "Paid with a top-up"
  )
  expect tab.count(css(".outing.chosen")) == chosen.size

  // Two outings on the same date are never both chosen.
  expect Set.of(chosen.map(card => card.date)).size == chosen.size

  // The chosen outings never cost more than the budget.
  heading = text_of(tab, ".program h2")
  [count, _, "for", cost, "of", budget] = heading.words().list() else panic("an unknown heading")
  expect count == "{chosen.size}" and cents(cost) == chosen.sum(card => card.cost)
  expect cents(cost) <= cents(budget)

  // With the switch on, no ticked outing on a free date fits in what's unspent.
  if tab.is_checked(css("[role=switch]")) {
    for column, card in cards {
      is_free = chosen.all(it => it.date != card.date)
      if is_free and ballots.any(ballot => ballot.ticks[column]) {
        expect card.cost > cents(budget) - cents(cost)
      }
    }
  } else {
    expect chosen.all(card => card.verdict != "Paid with a top-up")
  }

  // The slider divides what the booked outings leave, and nobody pays for those.
  booked = cards.filter(card => card.verdict == "Already booked")
  booked_cost = booked.sum(card => card.cost)
  expect tab.texts(css(".slider strong")).sum(it => cents(it)) + booked_cost == cents(budget)
  expect tab.texts(css(".sums .by-booking")).sum(it => cents(it)) == booked_cost
  for card in booked {
    tab.click(css(card.selector))
    expect tab.count(css(".supporters b")) == 0
    tab.press("escape")
  }

  // A member's share pays only for outings that they ticked, and never goes below zero.
  share = cents(text_of(tab, ".slider .by-shares small").words().list()[1])
  expect share * ballots.size + cents(text_of(tab, ".slider .by-vote strong"))
    <= cents(budget) - booked_cost
  var balances = Map.of(ballots, ballot => (ballot.name, share))
  var owed = Map.of(ballots, ballot => (ballot.name, 0))
  for column, card in cards {
    if card.verdict is not "Paid from shares" | "Paid with a top-up" { continue }
    payments = read_receipt(tab, card)
    expect payments.values().sum() == card.cost
    for name, paid in payments {
      expect ballots.any(ballot => ballot.name == name and ballot.ticks[column])
      if card.verdict == "Paid from shares" { balances[name] -= paid } else { owed[name] += paid }
      expect balances[name] >= 0
    }
  }

  tab.click("The count")
  expect tab.texts(css(".booked b")).map(it => cents(it)) == booked.map(card => card.cost)
  expect tab.count(css(".purchases li")) == cards.count(card => card.verdict == "Paid from shares")
  if tab.count(css(".purchases li")) > 0 {
    tab.click(css(".purchases li:last-child button"))
    expect sums_by_name(tab, ".purses .owner", ".purses .left") == balances
  }

  // Everyone gets each top-up, and the rounds' payments are the ones on the receipts.
  top_ups = tab.texts(css(".top-ups b"))
  expect top_ups.size == cards.count(card => card.verdict == "Paid with a top-up")
  for row, top_up in top_ups {
    tab.click(css(".top-ups li:nth-child({row + 1}) button"))
    for name, left in sums_by_name(tab, ".purses .owner", ".purses .left") {
      paid = balances[name] + cents(top_up) - left
      expect paid >= 0 and left >= 0
      owed[name] -= paid
      balances[name] = left
    }
  }

  expect owed.all((_, sum) => sum == 0)
}

fn read_ballots(tab: BrowserTab) -> List<Ballot> {
  tab.click("Members' ticks")
  if tab.value("Find a member") != "" {
    tab.type("Find a member", "")
    wait(1s)
  }

  var ballots = List<Ballot>()
  for row, name in tab.texts(css(".ballots .name")) {
    line = ".ballots tr:nth-child({row + 1} of :has(.name))"
    ticks = List.filled_by(tab.count(css("{line} .tick")), column => {
      tab.count(css("{line} > :nth-child({column + 1} of :has(.tick)) :checked")) == 1
    })

    ballots.push(Ballot { name, ticks })
  }

  ballots
}

fn read_cards(tab: BrowserTab) -> List<Card> {
  tab.click("The season")
  var cards = List<Card>()
  for place, month in tab.texts(css(".months h3")) {
    items = ".months > :nth-child({place + 1}) li"
    for row, day in tab.texts(css("{items} .when")) {
      selector = "{items}:nth-child({row + 1}) .outing"
      cards.push(Card {
        date: "{day}, {month}",
        cost: cents(text_of(tab, "{selector} .facts")),
        verdict: text_of(tab, "{selector} .verdict"),
        selector,
      })
    }
  }

  cards
}

fn read_receipt(tab: BrowserTab, card: Card) -> Map<Text, Int> {
  tab.click(css(card.selector))
  payments = sums_by_name(tab, ".supporters span", ".supporters b")
  tab.press("escape")
  payments
}

fn sums_by_name(tab: BrowserTab, names: Str, sums: Str) -> Map<Text, Int> {
  shown = tab.texts(css(sums))
  var found = Map<Text, Int>()
  for i, name in tab.texts(css(names)) { found[name] = cents(shown[i]) }

  expect found.size == shown.size
  found
}

fn text_of(tab: BrowserTab, selector: Str) -> Text {
  texts = tab.texts(css(selector))
  expect texts.size == 1
  texts[0]
}

// The sum that a text begins with, in any currency.
fn cents(text: Str) -> Int {
  word = text.cut(' ').0
  start = word.find_in(ascii_set("-0123456789")) else panic("not a sum")
  (Sum.read(word[start..].replace(",", "")) else panic("not a sum")).units
}

expect cents("Fr.1,234.05 left") == 1234_05 and cents("€7") == 7_00
