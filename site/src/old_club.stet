// A club as earlier releases saved it, with nothing booked. The first let a file bring in two
// members with one name, and the second let names differ by just what can't be seen. A browser may
// still hold such a club.
import json { Json }
import ./club { Cents, Club, Currency, Member, Members, Name, Outings, are_namesakes, max_members }

pub type OutingsV1 = Outings where every outing in it { not outing.is_booked }

pub type MembersV1 = List<Member>
  where it.size <= max_members and every i in 0..it.size {
    every j in 0..i { it[i].id != it[j].id }
  }

pub data ClubV1 {
  name: Name,
  currency: Currency = :dollar,
  budget: Cents,
  outings: OutingsV1 = [],
  members: MembersV1 = [],
}

pub ClubV1 is Json

pub data ClubV2 {
  name: Name,
  currency: Currency = :dollar,
  budget: Cents,
  outings: OutingsV1 = [],
  members: MembersV1 = [],
}

pub ClubV2 is Json {
  version = 2
  fn upgrade(take saved: ClubV1) -> ClubV2 {
    ClubV1 { name, currency, budget, outings, members } = take saved
    ClubV2 { name, currency, budget, outings, members }
  }
}

pub data ClubV3 {
  name: Name,
  currency: Currency = :dollar,
  budget: Cents,
  outings: OutingsV1 = [],
  members: Members = [],
}

pub ClubV3 is Json {
  version = 3
  fn upgrade(take saved: ClubV2) -> ClubV3 { saved.upgraded() }
}

pub fn ClubV3.upgraded(self) -> Club {
  claim (result.name, result.currency, result.budget) == (@name, @currency, @budget)
  claim result.outings == @outings and identical(result.members, @members)
  claim every outing in result.outings { not outing.is_booked }
  claim never panics

  Club { name: @name, currency: @currency, budget: @budget, outings: @outings, members: @members }
}

// Two Anns may be two people, so nobody is dropped or merged. The second becomes "Ann (2)".
pub fn ClubV2.upgraded(self) -> ClubV3 {
  spec is_clean = every i, later in @members {
    every j in 0..i { not are_namesakes(@members[j], later) }
  }

  claim (result.name, result.currency, result.budget) == (@name, @currency, @budget)
  claim result.outings == @outings and result.members.size == @members.size
  claim every i, was in @members {
    identical(was, Member { ..result.members[i], name: was.name })
  }

  // The first to have a name keeps it.
  claim every i, was in @members {
    result.members[i].name == was.name or any j in 0..i { are_namesakes(@members[j], was) }
  }

  claim if is_clean { result.members == @members }
  claim never panics

  var members = List<Member>()
  for at, member in @members {
    invariant members.size == at and every i in 0..at {
      identical(@members[i], Member { ..members[i], name: @members[i].name })
    }

    invariant every i, later in members {
      every j in 0..i { not are_namesakes(members[j], later) }
    }

    // Only a repeat is renamed, and never to a name that's still to come.
    invariant every i in 0..at {
      if members[i].name != @members[i].name {
        (any j in 0..i { are_namesakes(@members[j], @members[i]) })
          and every k in at..@members.size { not are_namesakes(members[i], @members[k]) }
      }
    }

    is_repeat = members.any(earlier => are_namesakes(earlier, member))
    members.push(if is_repeat { numbered(member, members, @members[at..]) } else { member })
  }

  ClubV3 { name: @name, currency: @currency, budget: @budget, outings: @outings, members }
}

fn numbered(member: Member, earlier: [Member], later: [Member]) -> Member {
  claim every other in earlier { not are_namesakes(other, result) }
  claim every other in later { not are_namesakes(other, result) }
  claim identical(member, Member { ..result, name: member.name })

  others = earlier + later
  var renamed = member, number = 1
  while others.any(other => are_namesakes(other, renamed)) {
    // Each member takes at most one number, so this never wraps, though the prover can't see that.
    number = number +% 1
    renamed.name = Name("{member.name.first_bytes(200)} ({number})")
  }

  renamed
}
