// The count, a round at a time, with every member's share as it's spent.
import icons { Icon }
import ./club { Cents, Outing }
import ./gauge { Fill }
import ./planner
import ./rounds { PassedOver, Rivals, Round, Turn }
import ./words { money, short_title }

pub view Replay() {
  var picked: Size = 0

  live turns = rounds.turns(planner.season)

  // The slider can shorten the count while a late round is picked.
  live last = @turns.size - 1
  live index: Size = max(0, min(@picked, @last))

  <section class="replay" aria-label="The count">
    <div class="order">
      if not planner.season.booked.is_empty() { <Booked/> }
      <Purchases turns={@turns} current={@index} on.pick={@picked = value}/>
      <Elected/>
      if planner.spends_rest {
        <TopUps turns={@turns} current={@index} on.pick={@picked = value}/>
      }
    </div>
    <div class="round">
      if rounds.round(planner.club, planner.season, @index) is some(round) {
        <header>
          <h2>"Round {@index + 1}: {short_title(round.purchase.outing)}"</h2>
          <button
            class="icon"
            aria-label="Previous round"
            disabled={@index == 0}
            on.click={@picked = @index - 1}
          >
            <Icon name={icons.chevron_left}/>
          </button>
          <button
            class="icon"
            aria-label="Next round"
            disabled={@index == @last}
            on.click={@picked = @index + 1}
          >
            <Icon name={icons.chevron_right}/>
          </button>
        </header>
        <p class="story" aria-live="polite">{story(round)}</p>
        if round.choice is :cheapest(rivals) {
          <Cheaper rivals={rivals} fare={round.purchase.fare}/>
        }
        <Purses round={round}/>
      } else if planner.club.outings.is_empty() {
        <p class="empty">"Add some outings under The season, for the members to tick."</p>
      } else {
        <p class="empty">
          "Shares of {money(planner.season.share)} buy nothing."
          if planner.percent < 100 and not planner.club.is_fully_booked() {
            " Move the slider toward equal shares to watch them being spent."
          }
        </p>
      }
    </div>
  </section>
}

fn story(round: Round) -> Text {
  match round.choice {
    :cheapest(rivals) => "{who_pays(round)} {what_else(rivals)}"
    :topped_up(newcomers, top_up, unspent) =>
      "It has {newcomers.with_noun("newcomer", "newcomers")}, and every member gets a top-up of "
        + "{money(top_up)}. {who_pays(round)} That leaves {money(unspent)} unspent."
  }
}

fn who_pays(round: Round) -> Text {
  outing = round.purchase.outing
  supporters = planner.club.support(outing).with_noun("supporter", "supporters")
  var text =
    "Its {money(outing.cost)} falls on {supporters}, at a fare of {money(round.purchase.fare)}."
  short = round.short_supporters(planner.club)
  if short > 0 {
    text.add(" That allows for {short} who had less, and paid all they had.")
  }

  text
}

fn what_else(rivals: Rivals) -> Text {
  match rivals.runner_up {
    some(offer) if rivals.passed_over_below(offer.fare).is_empty() =>
      "The next cheapest was {short_title(offer.outing)}, at {money(offer.fare)}."
    some(offer) => "The next cheapest that wasn't passed over was {short_title(offer.outing)}, at {money(offer.fare)}."
    none if rivals.passed_over.is_empty() => "Nothing else on a free date could be afforded."
    none => "All else that could be afforded on a free date was passed over."
  }
}

view Cheaper(rivals: Rivals, fare: Cents) {
  live cheaper = rivals.passed_over_below(fare)

  if @cheaper.is_empty() { return }
  <div class="passed-over">
    <h3>"Cheaper, but passed over"</h3>
    <ul>
      for passed in @cheaper key passed.offer.outing.id {
        <li><b>{words.title(passed.offer.outing)}</b>{explain(passed)}</li>
      }
    </ul>
  </div>
}

fn explain(passed: PassedOver) -> Text {
  match passed.reason {
    :waited(newcomers, rival_newcomers) => ", at {money(passed.offer.fare)}, waited for {short_title(passed.rival)}, which had more newcomers ({rival_newcomers} to {newcomers})."
    :left_to_vote => ", was left to the vote. It's free and had no newcomers, and {short_title(passed.rival)} has more ticks."
  }
}

view Booked() {
  <h3 class="by-booking">"Already booked"</h3>
  <p>
    "The club pays {money(planner.season.spent_on_booked())} before any shares are made, which leaves "
    "{money(planner.club.free_budget())} for the slider to divide."
  </p>
  <ul class="booked">
    for outing in planner.club.calendar() {
      if not outing.is_booked { continue }
      <li class="line"><span>{short_title(outing)}</span><b>{money(outing.cost)}</b></li>
    }
  </ul>
}

view Purchases(turns: [Turn], current: Size, on.pick: Size) {
  live order = if planner.season.booked.is_empty() { "First" } else { "Next" }

  <h3 class="by-shares">"{@order}, from equal shares"</h3>
  <p>
    "Of the outings that aren't passed over, each round buys the one with the lowest fare: the most that one supporter has to pay."
  </p>
  <ol class="purchases">
    for index, turn in turns key index {
      :shares(at) = turn else continue
      purchase = planner.season.ledger.purchases[at]
      <Line index={index} current={current} outing={purchase.outing} on.pick={on.pick(index)}>
        {money(purchase.fare)}
      </Line>
    }
  </ol>
  <p class="leftover">
    if planner.spends_rest {
      "What's left in each share carries over to any top-up rounds."
    } else {
      "{money(planner.season.left_in_shares())} stays in the shares. "
      "It can't go to outings that its owners didn't tick."
    }
  </p>
  <p>
    "An outing's newcomers are its supporters who ticked nothing booked or bought so far. It's "
    "passed over while another on its date has more of them and can be afforded. So is a free "
    "outing with no newcomers, if another on its date has more ticks."
  </p>
}

view Elected() {
  <h3 class="by-vote">"Then, by the vote"</h3>
  <p>
    "Its {money(planner.season.pot)} goes to the most ticked outings that fit and have a free date."
  </p>
  <ol class="elected">
    for outing in planner.season.elected {
      <li class="line">
        <span>{short_title(outing)}</span>
        <b>{planner.club.support(outing).with_noun("tick", "ticks")}</b>
      </li>
    }
  </ol>
}

view TopUps(turns: [Turn], current: Size, on.pick: Size) {
  <h3 class="by-top-ups">"Last, with top-ups"</h3>
  <p>
    "Of the ticked outings that have a free date and fit in what's unspent, each round buys the one "
    "with the most newcomers: supporters who ticked nothing booked or chosen so far, even by the "
    "vote. Every member gets the least top-up that lets its supporters pay."
  </p>
  <ol class="top-ups">
    for index, turn in turns key index {
      :top_ups(at) = turn else continue
      round = planner.season.top_up_rounds[at]
      <Line index={index} current={current} outing={round.purchase.outing} on.pick={on.pick(index)}>
        "{money(round.top_up)} top-up"
      </Line>
    }
  </ol>
  <p class="unspent">
    "{money(planner.season.unspent(planner.club))} stays unspent. A top-up is leave to spend, not "
    "new money, so the balances may come to more than the club has."
  </p>
}

// A round in either list. Its children give its fare or its top-up.
view Line(index: Size, current: Size, outing: Outing, children: view(), on.pick) {
  <li>
    <button class="plain line" aria-pressed={index == current} on.click={on.pick()}>
      <span>"{index + 1}. {short_title(outing)}"</span>
      <b>children()</b>
    </button>
  </li>
}

view Purses(round: Round) {
  // In the top-up rounds, a full gauge is a share with all of its top-ups.
  live topped_up = if round.choice is :cheapest(_) { 0 } else { planner.season.topped_up() }
  live full = planner.season.share + @topped_up

  <ul class="purses" aria-label="What each member has left">
    for i, member in planner.club.members {
      (left, paid) = (round.balances[i], round.purchase.payments[i])
      <li class.supporter={member.has_ticked(round.purchase.outing)}>
        <span class="owner">{member.name}</span>
        <span class="gauge" aria-hidden="true">
          <Fill class="by-shares" part={left} whole={@full}/>
          <Fill class="paid" part={paid} whole={@full}/>
        </span>
        <small class="left">"{money(left)} left"</small>
        if paid > 0 { <small class="paid">"pays {money(paid)}"</small> }
      </li>
    }
  </ul>
}
