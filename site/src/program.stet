// The season's program: where the budget went, and a calendar of every outing.
import icons { Icon }
import locale
import time
import ./club { Outing, Terrain }
import ./dialogs
import ./gauge { Fill }
import ./outcome
import ./planner
import ./words { money }

pub view Program() {
  live calendar = planner.club.calendar()
  live months = Set.of(@calendar.map(outing => month_of(outing))).into_list()

  <section class="program" aria-label="The program">
    <header>
      <h2>
        "{planner.season.outings.size.with_noun("outing", "outings")} for "
        "{money(planner.season.cost())} of {money(planner.club.budget)}"
      </h2>
      <button on.click={dialogs.open(:club_form(planner.club, false))}>
        <Icon name={icons.wallet}/>"Budget"
      </button>
      <button on.click={dialogs.open(:outing_form(none))}>
        <Icon name={icons.plus}/>"Add an outing"
      </button>
    </header>
    <Spending/>
    if @calendar.is_empty() {
      <p class="empty">"Add the outings that the club might run."</p>
    }
    <div class="months">
      for month in @months key month.day_number() {
        <div>
          <h3>{locale.date(month, :month_and_year)}</h3>
          <ul>
            for outing in @calendar {
              if month_of(outing) == month { <li><Card outing={outing}/></li> }
            }
          </ul>
        </div>
      }
    </div>
  </section>
}

fn month_of(outing: Outing) -> time.Date { outing.date.with_day(1) }

view Spending() {
  live booked = planner.season.spent_on_booked()
  live has_booked = not planner.season.booked.is_empty()
  live by_vote = planner.season.spent_by_vote()
  live from_shares = planner.season.spent_from_shares()
  live with_top_ups = planner.season.spent_with_top_ups()
  live left_in_shares = planner.season.left_in_shares()
  live budget = planner.club.budget

  <div class="spending">
    <div class="gauge" aria-hidden="true">
      if @has_booked {
        <Fill class="by-booking" part={@booked} whole={@budget}/>
      }
      <Fill class="by-vote" part={@by_vote} whole={@budget}/>
      <Fill class="by-shares" part={@from_shares} whole={@budget}/>
      <Fill class="by-top-ups" part={@with_top_ups} whole={@budget}/>
    </div>
    <div class="sums">
      <p>
        if @has_booked { <span class="by-booking">"{money(@booked)} booked"</span> }
        <span class="by-vote">"{money(@by_vote)} by the vote"</span>
        <span class="by-shares">"{money(@from_shares)} from shares"</span>
        if planner.spends_rest {
          <span class="by-top-ups">"{money(@with_top_ups)} with top-ups"</span>
        }
      </p>
      <p>
        <span class="muted">"{money(planner.season.unspent(planner.club))} unspent"</span>
        <Switch/>
      </p>
    </div>
    if planner.spends_rest {
      <small class="muted">
        "Every member is topped up alike, until no ticked outing on a free date fits in what's unspent."
      </small>
    } else if @left_in_shares > 0 {
      <small class="muted">
        "{money(@left_in_shares)} of what's unspent is in shares, which can't go to outings that their owners didn't tick."
      </small>
    }
  </div>
}

view Switch() {
  <label>
    <input
      type="checkbox"
      role="switch"
      checked={planner.spends_rest}
      on.change={planner.set_spends_rest(checked)}
    />
    "Spend what's left"
  </label>
}

view Card(outing: Outing) {
  live fate = outcome.of(outing, planner.club, planner.season)

  <button
    class="plain outing"
    on.click={dialogs.open(:receipt(outing))}
    class.chosen={@fate.is_chosen()}
    data-terrain={outing.terrain.name}
  >
    <span class="when">{words.day(outing.date)} <TerrainIcon terrain={outing.terrain}/></span>
    <strong>{outing.name}</strong>
    <span class="facts">
      "{money(outing.cost)} · {planner.club.support(outing).with_noun("tick", "ticks")}"
    </span>
    <span
      class="verdict"
      class.by-booking={@fate is :booked}
      class.by-vote={@fate is :elected}
      class.by-shares={@fate is :bought(_)}
      class.by-top-ups={@fate is :topped_up(_, _)}
    >
      {words.verdict(@fate)}
    </span>
  </button>
}

view TerrainIcon(terrain: Terrain) {
  <span class="terrain-icon" role="img" aria-label={terrain.label}>
    match terrain {
      :gentle => <Icon name={icons.trees}/>
      :hills => <Icon name={icons.footprints}/>
      :summit => <Icon name={icons.mountain_snow}/>
    }
  </span>
}
