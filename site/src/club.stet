// A club: its budget, the outings that it might run, and who has ticked which.
import json { Json }
import time
import unicode
import ./old_club { ClubV3 }

// Money is counted in whole cents. These limits keep a count quick, and its sums in range.
pub const max_cents = 100_000_000
pub const max_members = 300
pub const max_outings = 60

pub type Cents = Int where 0 <= it <= max_cents
pub type Name = Text where not it.is_blank() and it.size <= 240, "must be a short name"

pub table Terrain | label: Str {
  gentle          | "Gentle"
  hills           | "Hills"
  summit          | "Summit"
}

pub table Currency | sign: Str | label: Str {
  dollar           | "$"       | "Dollars"
  euro             | "€"       | "Euros"
  pound            | "£"       | "Pounds"
  franc            | "Fr."     | "Francs"
}

// A booked outing's bus is already hired, so it's in the season whatever the count says.
pub data Outing {
  key id: Size,
  name: Name,
  date: time.Date,
  cost: Cents,
  terrain: Terrain,
  is_booked: Bool = false,
}

// `ticks` has the ids of the outings that this member would join.
pub data Member { key id: Size, name: Name, ticks: Set<Size> }
pub Member is Json

pub fn Member.has_ticked(self, outing: Outing) -> Bool { @ticks.has(outing.id) }

pub type Outings = List<Outing>
  where it.size <= max_outings and every i in 0..it.size {
    every j in 0..i { it[i].id != it[j].id }
  }

// Nobody is in a club twice, which would give them two shares.
pub type Members = List<Member>
  where it.size <= max_members and find_namesake(it) is none and every i in 0..it.size {
    every j in 0..i { it[i].id != it[j].id }
  }

pub fn are_namesakes(a: Member, b: Member) -> Bool { key_of(a.name) == key_of(b.name) }

// Case, extra spaces, characters that can't be seen, and how an accent was typed don't make names
// differ. The key is always there. It's optional for the prover, which can't otherwise tell that
// making one returns.
fn key_of(name: Name) -> Text? {
  var seen = ""
  for c in name.chars {
    if not unicode.is_default_ignorable(c) { seen.push_char(c) }
  }

  unicode.name_key(unicode.words(seen).join(" "))
}

// The place of someone who has an earlier member's name. This runs whenever a club is read or its
// members change, so it doesn't compare every pair.
pub fn find_namesake(members: [Member]) -> Size? {
  claim if result is some(at) {
    at < members.size and any j in 0..at { are_namesakes(members[j], members[at]) }
  } else {
    every i, later in members {
      every j in 0..i { not are_namesakes(members[j], later) }
    }
  }

  var places = Map<Text?, Size>()
  for at, member in members {
    invariant every key, j in places { j < at and key_of(members[j].name) == key }
    invariant every j in 0..at { places.get(key_of(members[j].name)) == some(j) }

    key = key_of(member.name)
    if places.has(key) { return at }
    places[key] = at
  }

  none
}

// Every booked outing has to be in the season, so together they keep to a season's rules.
pub data Club {
  name: Name,
  currency: Currency = :dollar,
  budget: Cents,
  outings: Outings = [],
  members: Members = [],
} where booked_cost(outings) <= budget and not is_double_booked(outings)

// A release from before bookings would drop the marks that it doesn't know. With a new version, it
// leaves the club alone.
pub Club is Json {
  is_saved = true
  version = 4
  fn upgrade(take saved: ClubV3) -> Club { saved.upgraded() }
}

pub fn booked_cost(outings: Outings) -> Int {
  outings.sum(outing => if outing.is_booked { outing.cost } else { 0 })
}

pub fn is_double_booked(outings: [Outing]) -> Bool {
  claim result == any i, later in outings {
    later.is_booked and any j in 0..i { outings[j].is_booked and outings[j].date == later.date }
  }

  for at, later in outings {
    if later.is_booked and outings[..at].any(it => it.is_booked and it.date == later.date) {
      return true
    }
  }

  false
}

pub fn Club.booked(self) -> List<Outing> {
  claim result.sum(outing => outing.cost) == booked_cost(@outings)
  claim every i, later in result {
    every j in 0..i { result[j].date != later.date }
  }

  @outings.filter(outing => outing.is_booked)
}

// What the booked outings leave, for the slider to divide.
pub fn Club.free_budget(self) -> Cents {
  claim result == @budget - @outings.filter(it => it.is_booked).sum(it => it.cost)

  Cents(@budget - booked_cost(@outings))
}

pub fn Club.has_booking_on(self, date: time.Date) -> Bool {
  @outings.any(outing => outing.is_booked and outing.date == date)
}

// The bookings leave no money to divide, or no outing to spend it on.
pub fn Club.is_fully_booked(self) -> Bool {
  @outings.any(outing => outing.is_booked)
    and (@free_budget() == 0 or @outings.all(outing => @has_booking_on(outing.date)))
}

pub spec fn Club.has_booking_for(self, member: Member) -> Bool {
  any outing in @outings { outing.is_booked and member.ticks.has(outing.id) }
}

pub fn Club.member(self, id: Size) -> read Member? {
  claim if result is some(found) {
    found.id == id and @members.has(found)
  } else {
    every member in @members { member.id != id }
  }

  @members.first_where(it => it.id == id)
}

// The number of members who ticked an outing.
pub fn Club.support(self, outing: Outing) -> Size {
  claim result == @members.count(member => member.ticks.has(outing.id))

  @members.count(member => member.has_ticked(outing))
}

pub fn Club.supporters(self, outing: Outing) -> List<Name> {
  claim result == @members.filter(it => it.ticks.has(outing.id)).map(it => it.name)

  @members.filter(member => member.has_ticked(outing)).map(member => member.name)
}

// The outings by date. Those on one date stay in the order in which they were added.
pub fn Club.calendar(self) -> List<Outing> {
  claim is_permutation(result, @outings)
  claim every i in 1..result.size { result[i - 1].date <= result[i].date }

  @outings.sorted_by(outing => outing.date)
}

// The ids of the outings whose name another has too.
pub fn Club.ambiguous_outings(self) -> Set<Size> {
  var uses = Map<Text?, Int>()
  for outing in @outings { uses.get_or_insert(key_of(outing.name), 0) += 1 }
  Set.of(@outings.filter(it => uses.get(key_of(it.name)) != 1).map(it => it.id))
}

pub fn Club.spans_years(self) -> Bool {
  claim result == any one in @outings {
    any other in @outings { one.date.year != other.date.year }
  }

  first = @outings.first() else return false
  @outings.any(outing => outing.date.year != first.date.year)
}

// The last tie-breaks in a count: the earlier date, and then the first entered.
pub spec fn Club.is_earlier(self, outing: Outing, other: Outing) -> Bool {
  if outing.date != other.date { return outing.date < other.date }
  appears_before(@outings, outing, other)
}

// The terrain that a member ticked most often, or the gentlest of those that tie.
pub fn Club.taste(self, member: Member) -> Terrain? {
  ticked = @outings.filter(outing => member.has_ticked(outing))
  if ticked.is_empty() { return none }
  Terrain.all.min_by(terrain => -ticked.count(outing => outing.terrain == terrain))
}
