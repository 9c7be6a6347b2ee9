// Where a season's money went.
part of season

pub fn Season.cost(self) -> Int { @outings.sum(outing => outing.cost) }
pub fn Season.spent_on_booked(self) -> Int { @booked.sum(outing => outing.cost) }
pub fn Season.spent_by_vote(self) -> Int { @elected.sum(outing => outing.cost) }
pub fn Season.spent_from_shares(self) -> Int { @ledger.purchases.sum(it => it.outing.cost) }
pub fn Season.spent_with_top_ups(self) -> Int { @top_up_rounds.sum(it => it.purchase.outing.cost) }
pub fn Season.left_in_shares(self) -> Int { @ledger.balances.sum() }
pub fn Season.unspent(self, club: Club) -> Int { club.budget - @cost() }

// What each member has been given on top of their share.
pub fn Season.topped_up(self) -> Int { @top_up_rounds.sum(round => round.top_up) }

// The totals that the page shows account for the whole budget, but for the odd cents that couldn't
// be divided among the members.
pub proof fn totals_add_up(club: Club, percent: Percent, season: Season) {
  require identical(season, plan(club, percent, season.spends_rest))

  spec all_shares = season.share * club.members.size
  claim season.cost()
    == season.spent_on_booked()
      + season.spent_from_shares()
      + season.spent_by_vote()
      + season.spent_with_top_ups()
  claim season.cost() + season.unspent(club) == club.budget and season.unspent(club) >= 0
  claim season.spent_from_shares() + season.left_in_shares() == all_shares
  claim season.cost() == season.outings.sum(outing => outing.cost)
  claim if club.members.size > 0 {
    0 <= club.budget - season.spent_on_booked() - season.pot - all_shares < club.members.size
  }
}
