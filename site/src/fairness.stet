// What follows from `plan`'s claims for those who might be outvoted or left out.
part of season

// Turning the switch on removes no outing and changes no earlier payment, so it leaves nobody newly
// out.
pub proof fn top_ups_only_add(club: Club, percent: Percent, off: Season, on: Season) {
  require identical(off, plan(club, percent, false)) and identical(on, plan(club, percent, true))
  claim on.booked == off.booked
    and on.share == off.share
    and on.ledger == off.ledger
    and on.elected == off.elected
  claim on.outings == off.outings + top_ups.outings_of(on.top_up_rounds)
  claim off.newly_left_out(club, on).is_empty()
}

// However the others tick, they can't leave out a group whose own shares would pay for an outing
// that they all ticked, except by taking its date.
pub proof fn no_group_is_outvoted(club: Club, percent: Percent, outing: Outing, season: Season) {
  require club.outings.has(outing) and identical(season, plan(club, percent, season.spends_rest))
  require every chosen in season.outings { chosen.date != outing.date }

  spec group = club.members.count(it => it.has_ticked(outing) and season.joinable(it) == 0)
  claim group == 0 or group * season.share < outing.cost

  // A group that isn't empty means that somebody ticked the outing.
  prove group <= club.support(outing)

  spec purchases = season.ledger.purchases
  group_keeps_its_shares(club, percent, outing, season, purchases.size)
  prove season.ledger.purses(club, outing)
    == shares.purses_after(purchases, club, season.share, outing)
}

// Nor can they take its date, except for an outing that's booked, or is the first for at least as
// many members.
pub proof fn no_group_loses_to_fewer(club: Club, percent: Percent, outing: Outing, season: Season) {
  require club.outings.has(outing)
    and identical(season, plan(club, percent, season.spends_rest))
    and season.share > 0

  spec purchases = season.ledger.purchases
  spec group = club.members.count(it => it.has_ticked(outing) and season.joinable(it) == 0)
  claim if group > 0
      and group * season.share >= outing.cost
      and not club.has_booking_on(outing.date) {
    any turn, winner in purchases {
      winner.outing.date == outing.date
        and shares.newcomers_after(purchases[..turn], club, winner.outing) >= group
    }
  }

  prove group <= club.support(outing)
  if purchases.find_where(it => it.outing.date == outing.date) is some(turn) {
    group_keeps_its_shares(club, percent, outing, season, turn)
    prove not shares.waits_for(
      purchases[turn].outing,
      outing,
      club,
      season.share,
      purchases[..turn],
    )
  } else {
    group_keeps_its_shares(club, percent, outing, season, purchases.size)
    prove season.ledger.purses(club, outing)
      == shares.purses_after(purchases, club, season.share, outing)
    prove season.ledger.is_done_with(club, outing)
  }
}

// In every round, those who end with nothing are newcomers, and hold their whole shares.
proof fn group_keeps_its_shares(
  club: Club,
  percent: Percent,
  outing: Outing,
  season: Season,
  turn: Int,
) {
  require identical(season, plan(club, percent, season.spends_rest))
    and 0 <= turn <= season.ledger.purchases.size

  spec earlier = season.ledger.purchases[..turn]
  spec group = club.members.count(it => it.has_ticked(outing) and season.joinable(it) == 0)
  spec purses = shares.purses_after(earlier, club, season.share, outing)
  claim shares.newcomers_after(earlier, club, outing) >= group
  claim purses.sum() >= season.share * group

  prove every k, purchase in season.ledger.purchases {
    season.outings[season.booked.size + k] == purchase.outing
  }

  prove every member in club.members {
    if season.joinable(member) == 0 {
      every purchase in earlier { not member.ticks.has(purchase.outing.id) }
    }
  }

  prove every i, member in club.members {
    if season.joinable(member) == 0 { shares.paid_by(earlier, i) == 0 }
  } by {
    prove every purchase in earlier { purchase.payments[i] == 0 }
  }

  prove every i in 0..club.members.size { shares.paid_by(earlier, i) <= season.share } by {
    prove season.ledger.purchases == earlier + season.ledger.purchases[turn..]
    prove shares.paid_by(season.ledger.purchases[turn..], i) >= 0
  }

  prove every n in 0..=club.members.size {
    purses[..n].sum()
      >= season.share
        * club.members[..n].count(it => it.has_ticked(outing) and season.joinable(it) == 0)
  }
}

// A free outing costs its supporters nothing, so their shares don't limit how many dates they take.
// It only takes one from a more ticked outing by being somebody's first, which each can do once.
pub proof fn free_outings_take_one_date_each(
  club: Club,
  percent: Percent,
  season: Season,
  turn: Size,
  loser: Outing,
) {
  require identical(season, plan(club, percent, season.spends_rest))
    and turn < season.ledger.purchases.size
  require club.outings.has(loser)

  spec winner = season.ledger.purchases[turn].outing
  claim if winner.cost == 0
      and loser.date == winner.date
      and club.support(loser) > club.support(winner) {
    any member in club.members {
      member.has_ticked(winner)
        and not club.has_booking_for(member)
        and every i in 0..turn { not member.has_ticked(season.ledger.purchases[i].outing) }
    }
  }

  spec earlier = season.ledger.purchases[..turn]
  prove not shares.yields_to(winner, loser, club, earlier)
  prove every member in club.members {
    if shares.is_newcomer(member, earlier, club, winner) {
      every i in 0..turn { not member.has_ticked(season.ledger.purchases[i].outing) }
    }
  }
}
