// The changes that can be made to a club.
//
// A change names the whole record that it expects to find, and not just its id, since another tab
// may have changed or replaced that while a form was open.
import ./club {
  Cents, Club, Currency, Member, Name, Outing, Outings, are_namesakes, booked_cost,
  is_double_booked, max_members, max_outings,
}

pub type Refusal =
  | too_many_outings
  | too_many_members
  | name_taken
  | double_booked
  | overbooked(cost: Int, budget: Cents)
  | changed_elsewhere

// A season has every booked outing, so it couldn't keep its rules if they didn't.
fn check_bookings(outings: Outings, budget: Cents) {
  claim succeeds == can_all_go(outings, budget)

  if is_double_booked(outings) { fail Refusal.double_booked }
  cost = booked_cost(outings)
  if cost > budget { fail Refusal.overbooked(cost, budget) }
}

// The booked outings fit in the budget, and each has a date of its own.
spec fn can_all_go(outings: [Outing], budget: Cents) -> Bool {
  outings.sum(it => if it.is_booked { it.cost } else { 0 }) <= budget
    and every i, later in outings {
      every j in 0..i {
        not (later.is_booked and outings[j].is_booked and outings[j].date == later.date)
      }
    }
}

pub fn replace_club(edit club: Club, before: Club, after: Club) {
  claim succeeds == (old club == before)
  claim identical(club, if succeeds { after } else { old club })

  if club != before { fail Refusal.changed_elsewhere }
  club = after
}

// Only the details are compared with `before`, so a tick in another tab doesn't get in the way.
pub fn set_details(edit club: Club, before: Club, name: Name, currency: Currency, budget: Cents) {
  claim succeeds
    == (old club.name == before.name
      and old club.currency == before.currency
      and old club.budget == before.budget
      and can_all_go(old club.outings, budget))
  claim identical(
    club,
    if succeeds { Club { ..old club, name, currency, budget } } else { old club },
  )

  if (club.name, club.currency, club.budget) != (before.name, before.currency, before.budget) {
    fail Refusal.changed_elsewhere
  }

  check_bookings(club.outings, budget)
  club.name = name
  club.currency = currency
  club.budget = budget
}

// This does nothing if the member or the outing has changed. The member's ticks aren't compared, so
// that two tabs can fill in one row.
pub fn set_tick(edit club: Club, member: Member, outing: Outing, is_ticked: Bool) {
  claim identical(club, Club { ..old club, members: club.members })
  claim are_alike_but_for(outing.id, club.members, old club.members)
  claim every i, was in old club.members {
    if was.id == member.id and was.name == member.name and club.outings.has(outing) {
      club.members[i].ticks.has(outing.id) == is_ticked
    } else {
      identical(club.members[i], was)
    }
  }

  claim never panics

  if not club.outings.has(outing) { return }
  at = club.members.find_where(it => it.id == member.id and it.name == member.name) else return
  if is_ticked {
    club.members[at].ticks.add(outing.id)
  } else {
    club.members[at].ticks.swap_remove(outing.id)
  }
}

// A tick is just an id, and a removed outing's id is used again. So before a ballot is saved, the
// outings that were ticked on it have to be as they were then.
pub fn check_unchanged(club: Club, ticked: [Outing]) {
  claim succeeds == every outing in ticked { club.outings.has(outing) }

  if not ticked.all(outing => club.outings.has(outing)) { fail Refusal.changed_elsewhere }
}

// The outing is given an id of its own, and starts with no ticks.
pub fn add_outing(edit club: Club, outing: Outing) {
  claim succeeds
    == (old club.outings.size < max_outings
      and can_all_go(old club.outings + [outing], club.budget))
  claim if fails {
    identical(club, old club)
  } else {
    club.outings.last() is some(added)
      and added == Outing { ..outing, id: added.id }
      and club.outings == old club.outings + [added]
      and is_cleared(added.id, club, old club)
  }

  claim never panics

  if club.outings.size >= max_outings { fail Refusal.too_many_outings }
  id = unused_id(club.outings.map(it => it.id))
  outings: Outings = club.outings + [Outing { ..outing, id }]
  check_bookings(outings, club.budget)
  club.outings = outings
  clear_ticks(edit club, id)  // A club that was edited by hand may have stray ones.
}

pub fn replace_outing(edit club: Club, before: Outing, after: Outing) {
  claim succeeds == can_replace(old club, before, after)
  claim identical(club, Club { ..old club, outings: club.outings })
  claim club.outings.size == old club.outings.size
  claim every i, was in old club.outings {
    club.outings[i] == if succeeds and was == before { Outing { ..after, id: was.id } } else { was }
  }

  claim never panics

  at = club.outings.find(before) else fail Refusal.changed_elsewhere
  var outings = club.outings
  outings[at] = Outing { ..after, id: before.id }
  check_bookings(outings, club.budget)
  club.outings = outings
}

spec fn can_replace(club: Club, before: Outing, after: Outing) -> Bool {
  club.outings.has(before)
    and can_all_go(club.outings.map(it => if it == before { after } else { it }), club.budget)
}

// Who ticked an outing that's about to get a date or a terrain that they never saw.
pub fn ticks_in_doubt(club: Club, before: Outing, after: Outing) -> List<Name> {
  claim result.size
    == if before.date != after.date or before.terrain != after.terrain {
      club.support(before)
    } else {
      0
    }

  if (before.date, before.terrain) == (after.date, after.terrain) { return [] }
  club.supporters(before)
}

// This clears only the ticks that were asked about, so it's refused if they have since changed.
pub fn replace_and_clear_outing(
  edit club: Club,
  before: Outing,
  after: Outing,
  supporters: [Name],
) {
  claim succeeds
    == (can_replace(old club, before, after) and (old club).supporters(before) == supporters)
  claim if fails { identical(club, old club) } else { is_cleared(before.id, club, old club) }
  claim club.outings.size == old club.outings.size
  claim every i, was in old club.outings {
    club.outings[i] == if succeeds and was == before { Outing { ..after, id: was.id } } else { was }
  }

  claim never panics

  if club.supporters(before) != supporters { fail Refusal.changed_elsewhere }
  replace_outing(edit club, before, after)
  clear_ticks(edit club, before.id)
}

pub fn remove_outing(edit club: Club, outing: Outing) {
  claim succeeds == (old club.outings).has(outing)
  claim if (old club.outings).find(outing) is some(place) {
    club.outings == (old club.outings).without(place) and is_cleared(outing.id, club, old club)
  } else {
    identical(club, old club)
  }

  claim never panics

  at = club.outings.find(outing) else fail Refusal.changed_elsewhere
  _ = club.outings.remove(at)
  clear_ticks(edit club, outing.id)
}

fn clear_ticks(edit club: Club, outing_id: Size) {
  claim club.outings == old club.outings and is_cleared(outing_id, club, old club)

  for at in 0..club.members.size { club.members[at].ticks.swap_remove(outing_id) }
}

// Nobody has a tick for this outing. Their other ticks, and the club's details, are as they were.
spec fn is_cleared(outing_id: Size, club: Club, before: Club) -> Bool {
  identical(before, Club { ..club, outings: before.outings, members: before.members })
    and are_alike_but_for(outing_id, club.members, before.members)
    and every member in club.members { not member.ticks.has(outing_id) }
}

// They're the same members in the same order, and only their ticks for this outing may differ.
spec fn are_alike_but_for(outing_id: Size, members: [Member], before: [Member]) -> Bool {
  members.size == before.size and every i, was in before {
    identical(was, Member { ..members[i], ticks: was.ticks }) and every id: Size {
      id == outing_id or members[i].ticks.has(id) == was.ticks.has(id)
    }
  }
}

// The member is given an id of their own.
pub fn add_member(edit club: Club, member: Member) {
  spec is_new = every other in old club.members { not are_namesakes(other, member) }
  claim succeeds == (is_new and old club.members.size < max_members)
  claim identical(club, Club { ..old club, members: club.members })
  claim if fails {
    identical(club, old club)
  } else {
    club.members.last() is some(added)
      and identical(club.members, old club.members + [Member { ..member, id: added.id }])
  }

  claim never panics

  if club.members.size >= max_members { fail Refusal.too_many_members }
  if club.members.any(other => are_namesakes(other, member)) { fail Refusal.name_taken }
  id = unused_id(club.members.map(it => it.id))
  club.members.push(Member { ..member, id })
}

pub fn replace_member(edit club: Club, before: Member, after: Member) {
  spec is_free = every other in old club.members {
    other.id == before.id or not are_namesakes(other, after)
  }

  claim succeeds == (is_free and (old club.members).has(before))
  claim identical(club, Club { ..old club, members: club.members })
  claim club.members.size == old club.members.size
  claim every i, was in old club.members {
    identical(
      club.members[i],
      if succeeds and was == before { Member { ..after, id: was.id } } else { was },
    )
  }

  claim never panics

  at = club.members.find(before) else fail Refusal.changed_elsewhere
  if club.members.any(other => other.id != before.id and are_namesakes(other, after)) {
    fail Refusal.name_taken
  }

  club.members[at] = Member { ..after, id: before.id }
}

pub fn remove_member(edit club: Club, member: Member) {
  claim succeeds == (old club.members).has(member)
  claim identical(club, Club { ..old club, members: club.members })
  claim if (old club.members).find(member) is some(place) {
    identical(club.members, (old club.members).without(place))
  } else {
    identical(club, old club)
  }

  claim never panics

  at = club.members.find(member) else fail Refusal.changed_elsewhere
  _ = club.members.remove(at)
}

fn unused_id(ids: [Size]) -> Size {
  claim not ids.has(result)

  var id: Size = 0
  while ids.has(id) {
    // Every id so far is in the list, so there can't be more of them than it holds.
    proof pigeonhole(range_list(0, id + 1), used => used, ids.map(used => Int(used)))
    id += 1
  }

  id
}
