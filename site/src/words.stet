// How the page writes sums of money, dates, outings' titles and its findings, for the club that it
// shows.
import locale
import time
import ./club { Currency, Name, Outing, max_members, max_outings }
import ./edits { Refusal }
import ./outcome { Outcome }
import ./planner
import ./remedies { Change }

live shows_years = planner.club.spans_years()
live ambiguous_outings = planner.club.ambiguous_outings()

pub fn money(cents: Int) -> Text { format_money(cents, planner.club.currency) }

// The cents are left off a whole sum.
fn format_money(cents: Int, currency: Currency) -> Text {
  require cents >= 0

  whole = "{currency.sign}{(cents / 100).with_commas()}"
  if cents % 100 == 0 { whole } else { "{whole}.{(cents % 100).zero_pad(2)}" }
}

// Every date on the page comes from one of these, so that a mistyped year can be seen.
pub fn short_date(date: time.Date) -> Text { format_date(date, @shows_years) }
pub fn day(date: time.Date) -> Text { format_day(date, @shows_years) }

fn format_date(date: time.Date, with_year: Bool) -> Text {
  locale.date(date, if with_year { :medium } else { :month_and_day })
}

fn format_day(date: time.Date, with_year: Bool) -> Text {
  "{locale.date(date, :short_weekday)}, {format_date(date, with_year)}"
}

// A club may offer the same walk twice, so a name alone doesn't say which outing is meant.
pub fn title(outing: Outing) -> Text { "{outing.name}, {short_date(outing.date)}" }

// The name alone, where that's enough. Otherwise the date follows it, after the `separator`.
pub fn short_title(outing: Outing, separator: Str = ", ") -> Text {
  if not @ambiguous_outings.has(outing.id) { return outing.name }
  "{outing.name}{separator}{short_date(outing.date)}"
}

// The first three names, and a count of the rest.
pub fn first_few(names: [Name]) -> Text {
  var shown = names[..min(names.size, 3)].map(name => Text(name))
  if names.size > shown.size { shown.push("{names.size - shown.size} more") }
  locale.list(shown)
}

pub fn headline(left_out: Size, members: Size) -> Text {
  if members == 0 { return "Nobody has joined yet" }
  if left_out == 0 { return "Everyone has an outing to join" }
  verb = if left_out == 1 { "has" } else { "have" }
  "{left_out} of {members.with_noun("member", "members")} {verb} nothing to join"
}

pub fn verdict(outcome: Outcome) -> Text {
  match outcome {
    :booked => "Already booked"
    :bought(_) => "Paid from shares"
    :elected => "Paid by the vote"
    :topped_up(_, _) => "Paid with a top-up"
    :unticked => "Nobody ticked it"
    :clashes(rival) => "{rival.name} has the date"
    :too_dear(_, _) | :over_budget(_) => "Not enough money"
  }
}

pub fn suggestion(change: Change) -> Text {
  match change {
    :move(outing, date) => "Move {short_title(outing, separator: " from ")} to {short_date(date)}"
    :raise_budget(_, budget) => "Raise the budget to {money(budget)}"
  }
}

pub fn refusal(reason: Refusal) -> Text {
  match reason {
    :too_many_outings => "A club can have at most {max_outings} outings."
    :too_many_members => "A club can have at most {max_members} members."
    :name_taken => "Another member has that name. Add an initial to tell them apart."
    :double_booked => "Another outing is already booked for that date."
    :overbooked(cost, budget) =>
      "What's booked would cost {money(cost)}, which is more than a budget of {money(budget)}."
    :changed_elsewhere => "This was changed in another tab. Cancel, and open it again."
  }
}

// The chosen outings and who would join each, to paste into a message to the club.
pub fn program() -> Text {
  var text = "{planner.club.name}: {money(planner.season.cost())} of {money(planner.club.budget)}\n"
  for outing in planner.season.outings.sorted_by(it => it.date) {
    joining = planner.club.supporters(outing)
    text.add("\n{format_day(outing.date, true)}: {outing.name} ({money(outing.cost)})\n")
    text.add(if joining.is_empty() { "Nobody ticked it\n" } else { "{joining.join(", ")}\n" })
  }

  text
}
