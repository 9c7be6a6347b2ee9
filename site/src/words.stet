// How the page writes sums of money, dates and its findings.
import locale
import time
import ./club { Club, Currency, Name }
import ./outcome { Outcome }
import ./season { Season }

// The cents are left off a whole sum.
pub fn money(cents: Int, currency: Currency) -> Text {
  require cents >= 0

  whole = "{currency.sign}{(cents / 100).with_commas()}"
  if cents % 100 == 0 { whole } else { "{whole}.{(cents % 100).zero_pad(2)}" }
}

pub fn headline(left_out: Size, members: Size) -> Text {
  if members == 0 { return "Nobody has joined yet" }
  if left_out == 0 { return "Everyone has an outing to join" }
  verb = if left_out == 1 { "has" } else { "have" }
  "{left_out} of {members.with_noun("member", "members")} {verb} nothing to join"
}

// The first three names, and a count of the rest.
pub fn first_few(names: [Name]) -> Text {
  var shown = names[..min(names.size, 3)].map(name => Text(name))
  if names.size > shown.size { shown.push("{names.size - shown.size} more") }
  locale.list(shown)
}

pub fn short_date(date: time.Date, with_year: Bool) -> Text {
  locale.date(date, if with_year { :medium } else { :month_and_day })
}

pub fn day(date: time.Date, with_year: Bool) -> Text {
  "{locale.date(date, :short_weekday)}, {short_date(date, with_year)}"
}

pub fn verdict(outcome: Outcome) -> Text {
  match outcome {
    :booked => "Already booked"
    :bought(_) => "Paid from shares"
    :elected => "Paid by the vote"
    :topped_up(_, _) => "Paid with a top-up"
    :unticked => "Nobody ticked it"
    :clashes(rival) => "{rival.name} has the date"
    :too_dear(_, _) | :over_budget(_) => "Not enough money"
  }
}

// The chosen outings and who would join each, to paste into a message to the club.
pub fn program(club: Club, season: Season) -> Text {
  var text =
    "{club.name}: {money(season.cost(), club.currency)} of {money(club.budget, club.currency)}\n"
  for outing in season.outings.sorted_by(it => it.date) {
    joining = club.members.filter(it => it.has_ticked(outing)).map(it => Text(it.name))
    text.add("\n{day(outing.date, true)}: {outing.name} ({money(outing.cost, club.currency)})\n")
    text.add(if joining.is_empty() { "Nobody ticked it\n" } else { "{joining.join(", ")}\n" })
  }

  text
}
