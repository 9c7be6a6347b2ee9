// The changes that can be made to a club.
//
// A change names the whole record that it expects to find, and not just its id, since another tab
// may have changed or replaced that while a form was open.
import unicode
import ./club { Club, Member, Outing, max_members, max_outings }

pub type Refusal = too_many_outings | too_many_members | name_taken | changed_elsewhere

pub fn Refusal.message(self) -> Text {
  match self {
    :too_many_outings => "A club can have at most {max_outings} outings."
    :too_many_members => "A club can have at most {max_members} members."
    :name_taken => "Another member has that name. Add an initial to tell them apart."
    :changed_elsewhere => "This was changed in another tab. Cancel, and open it again."
  }
}

// This does nothing if the member or the outing has changed. The member's ticks aren't compared, so
// that two tabs can fill in one row.
pub fn set_tick(edit club: Club, member: Member, outing: Outing, is_ticked: Bool) {
  if not club.outings.has(outing) { return }
  at = club.members.find_where(it => it.id == member.id and it.name == member.name) else return
  if is_ticked {
    club.members[at].ticks.add(outing.id)
  } else {
    club.members[at].ticks.swap_remove(outing.id)
  }
}

// A tick is just an id, and a removed outing's id is used again. So before a ballot is saved, the
// outings that were ticked on it have to be as they were then.
pub fn check_unchanged(club: Club, ticked: [Outing]) {
  if not ticked.all(outing => club.outings.has(outing)) { fail Refusal.changed_elsewhere }
}

// The outing is given an id of its own, and starts with no ticks.
pub fn add_outing(edit club: Club, outing: Outing) {
  if club.outings.size >= max_outings { fail Refusal.too_many_outings }
  id = unused_id(club.outings.map(it => it.id))
  club.outings.push(Outing { ..outing, id })
  clear_ticks(edit club, id)  // A club that was edited by hand may have stray ones.
}

pub fn replace_outing(edit club: Club, before: Outing, after: Outing) {
  at = club.outings.find(before) else fail Refusal.changed_elsewhere
  club.outings[at] = Outing { ..after, id: before.id }
}

pub fn remove_outing(edit club: Club, outing: Outing) {
  at = club.outings.find(outing) else fail Refusal.changed_elsewhere
  _ = club.outings.remove(at)
  clear_ticks(edit club, outing.id)
}

fn clear_ticks(edit club: Club, outing_id: Size) {
  for at in 0..club.members.size { club.members[at].ticks.swap_remove(outing_id) }
}

// The member is given an id of their own. Nobody is added twice, which would give them two shares.
pub fn add_member(edit club: Club, member: Member) {
  if club.members.size >= max_members { fail Refusal.too_many_members }
  if club.members.any(other => are_namesakes(other, member)) { fail Refusal.name_taken }
  id = unused_id(club.members.map(it => it.id))
  club.members.push(Member { ..member, id })
}

pub fn replace_member(edit club: Club, before: Member, after: Member) {
  at = club.members.find(before) else fail Refusal.changed_elsewhere
  if club.members.any(other => other.id != before.id and are_namesakes(other, after)) {
    fail Refusal.name_taken
  }

  club.members[at] = Member { ..after, id: before.id }
}

pub fn remove_member(edit club: Club, member: Member) {
  at = club.members.find(member) else fail Refusal.changed_elsewhere
  _ = club.members.remove(at)
}

fn are_namesakes(a: Member, b: Member) -> Bool {
  unicode.name_key(a.name) == unicode.name_key(b.name)
}

fn unused_id(ids: [Size]) -> Size {
  claim not ids.has(result)

  var id: Size = 0
  while ids.has(id) { id += 1 }
  id
}
