// Changes that would leave fewer members out. Each is found by counting the changed club in full.
import time
import ./club { Cents, Club, Member, Outing }
import ./outcome
import ./season { Percent, Season, plan }
import ./sweep

pub type Change = move(outing: Outing, date: time.Date) | raise_budget(from: Cents, to: Cents)
pub data Remedy { change: Change, left_out: Size, newly_left_out: List<Member> }

// Each try is a whole count, so only the outings that most of those left out ticked are tried.
const moves_to_try = 3

// This does nothing if another tab has since changed the outing or the budget. Nor does it move an
// outing that's booked.
pub fn Change.apply(self, edit club: Club) {
  claim @turns(old club, club)

  // No suggestion takes money from the club, even one that's out of date.
  claim club.budget >= old club.budget

  match self {
    :move(outing, date) => if not outing.is_booked and club.outings.find(outing) is some(at) {
      club.outings[at].date = date
    }
    :raise_budget(from, to) => if club.budget == from and from < to { club.budget = to }
  }
}

spec fn Change.turns(self, before: Club, after: Club) -> Bool {
  match self {
    :move(outing, date) => identical(after, Club { ..before, outings: after.outings })
      and after.outings.size == before.outings.size
      and every i, was in before.outings {
        after.outings[i]
          == if was == outing and not was.is_booked { Outing { ..was, date } } else { was }
      }
    :raise_budget(from, to) => identical(after, Club { ..before, budget: after.budget })
      and after.budget == if before.budget == from and from < to { to } else { before.budget }
  }
}

fn Change.applied_to(self, club: Club) -> Club {
  claim @turns(club, result)

  var changed = copy club
  @apply(edit changed)
  changed
}

// The move that helps most and the smallest raise that helps, if there are such.
pub fn suggest(club: Club, percent: Percent, season: Season) -> List<Remedy> {
  // Each leaves out as many as it says, and that's fewer than now.
  claim every remedy in result {
    remedy.left_out < season.left_out(club).size
      and remedy.left_out
        == sweep.stop_at(remedy.change.applied_to(club), percent, season.spends_rest).left_out
  }

  // Each names just those who would lose their last outing.
  claim every remedy in result {
    remedy.newly_left_out == season.newly_left_out(
      club,
      plan(remedy.change.applied_to(club), percent, season.spends_rest),
    )
  }

  left_out = season.left_out(club)
  if left_out.all(member => member.ticks.is_empty()) { return [] }

  var found = List<Remedy>()
  tried = moves(club, season).map(change => try_out(change, club, percent, season))
  if tried.min_by(it => it.left_out) is some(best) and best.left_out < left_out.size {
    found.push(best)
  }

  for change in raises(club) {
    remedy = try_out(change, club, percent, season)
    if remedy.left_out < left_out.size { return found + [remedy] }
  }

  found
}

fn try_out(change: Change, club: Club, percent: Percent, season: Season) -> Remedy {
  changed = change.applied_to(club)
  after = plan(changed, percent, season.spends_rest)
  Remedy {
    change,
    left_out: after.left_out(changed).size,
    newly_left_out: season.newly_left_out(club, after),
  }
}

// Moves for the outings that lost their date to another.
fn moves(club: Club, season: Season) -> List<Change> {
  left_out = season.left_out(club)
  var clashing = club.outings.filter(outing => {
    outcome.of(outing, club, season) is :clashes(_) and left_out.any(it => it.has_ticked(outing))
  })

  clashing.sort_by(outing => -left_out.count(member => member.has_ticked(outing)))
  clashing.truncate(moves_to_try)
  clashing.filter_map(outing => some(Change.move(outing, try next_free_week(club, outing.date))))
}

// The same day in the first later week for which the club has nothing on that day.
fn next_free_week(club: Club, from: time.Date) -> time.Date? {
  var date = from
  while club.outings.any(outing => outing.date == date) { date = try date.plus_days(7) }
  date
}

// Budgets that are 10% to 50% larger, rounded up to a whole sum.
fn raises(club: Club) -> List<Change> {
  [110, 120, 130, 140, 150].filter_map(percent => {
    raised = try Cents.of((club.budget * percent).ceil_div(100 * 100) * 100)
    some(Change.raise_budget(club.budget, raised))
  })
}
