// The changes that can be made to a club.
import ./club { Club }

pub fn set_tick(edit club: Club, member_id: Size, outing_id: Size, is_ticked: Bool) {
  at = club.members.find_where(member => member.id == member_id) else return
  if not is_ticked {
    club.members[at].ticks.swap_remove(outing_id)
  } else if club.outing(outing_id) is not none {
    club.members[at].ticks.add(outing_id)
  }
}
