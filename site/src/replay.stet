// The count, a round at a time, with every member's share as it's spent.
import icons { Icon }
import ./gauge { Fill }
import ./planner
import ./rounds { PassedOver, Round }
import ./words { money, short_title }

pub view Replay() {
  var picked: Size = 0

  // The slider can shorten the count while a late round is picked.
  live last = planner.season.ledger.purchases.size + planner.season.top_up_rounds.size - 1
  live index: Size = max(0, min(@picked, @last))

  <section class="replay" aria-label="The count">
    <div class="order">
      if not planner.season.booked.is_empty() { <Booked/> }
      <Purchases current={@index} on.pick={@picked = value}/>
      <Elected/>
      if planner.spends_rest { <TopUps current={@index} on.pick={@picked = value}/> }
    </div>
    <div class="round">
      if rounds.round(planner.club, planner.season, @index) is some(round) {
        <header>
          <h2>"Round {@index + 1}: {short_title(round.purchase.outing)}"</h2>
          <button
            class="icon"
            aria-label="Previous round"
            disabled={@index == 0}
            on.click={@picked = @index - 1}
          >
            <Icon name={icons.chevron_left}/>
          </button>
          <button
            class="icon"
            aria-label="Next round"
            disabled={@index == @last}
            on.click={@picked = @index + 1}
          >
            <Icon name={icons.chevron_right}/>
          </button>
        </header>
        <p class="story" aria-live="polite">{story(round)}</p>
        <Cheaper round={round}/>
        <Purses round={round}/>
      } else if planner.club.outings.is_empty() {
        <p class="empty">"Add some outings under The season, for the members to tick."</p>
      } else {
        <p class="empty">
          "Shares of {money(planner.season.share)} buy nothing."
          if planner.percent < 100 and not planner.club.is_fully_booked() {
            " Move the slider toward equal shares to watch them being spent."
          }
        </p>
      }
    </div>
  </section>
}

fn story(round: Round) -> Text {
  outing = round.purchase.outing
  supporters = planner.club.support(outing).with_noun("supporter", "supporters")
  var text =
    "Its {money(outing.cost)} falls on {supporters}, at a fare of {money(round.purchase.fare)}."
  short = round.short_supporters(planner.club)
  if short > 0 {
    text.add(" That allows for {short} who had less, and paid all they had.")
  }

  if round.top_up_round is some(it) {
    return "It has {it.newcomers.with_noun("newcomer", "newcomers")}, and every member gets a "
      + "top-up of {money(it.top_up)}. {text} That leaves {money(it.unspent)} unspent."
  }

  text + match round.runner_up {
    some(offer) if round.passed_over_below(offer.fare).is_empty() =>
      " The next cheapest was {short_title(offer.outing)}, at {money(offer.fare)}."
    some(offer) => " The next cheapest that wasn't passed over was {short_title(offer.outing)}, at {money(offer.fare)}."
    none if round.passed_over.is_empty() => " Nothing else on a free date could be afforded."
    none => " All else that could be afforded on a free date was passed over."
  }
}

view Cheaper(round: Round) {
  live cheaper = round.passed_over_below(round.purchase.fare)

  if @cheaper.is_empty() { return }
  <div class="passed-over">
    <h3>"Cheaper, but passed over"</h3>
    <ul>
      for passed in @cheaper key passed.offer.outing.id {
        <li><b>{words.title(passed.offer.outing)}</b>{explain(passed)}</li>
      }
    </ul>
  </div>
}

fn explain(passed: PassedOver) -> Text {
  match passed.reason {
    :waited(newcomers, rival_newcomers) => ", at {money(passed.offer.fare)}, waited for {short_title(passed.rival)}, which had more newcomers ({rival_newcomers} to {newcomers})."
    :left_to_vote => ", was left to the vote. It's free and had no newcomers, and {short_title(passed.rival)} has more ticks."
  }
}

view Booked() {
  <h3 class="by-booking">"Already booked"</h3>
  <p>
    "The club pays {money(planner.season.spent_on_booked())} before any shares are made, which leaves "
    "{money(planner.club.free_budget())} for the slider to divide."
  </p>
  <ul class="booked">
    for outing in planner.club.calendar() {
      if not outing.is_booked { continue }
      <li class="line"><span>{short_title(outing)}</span><b>{money(outing.cost)}</b></li>
    }
  </ul>
}

view Purchases(current: Size, on.pick: Size) {
  live turn = if planner.season.booked.is_empty() { "First" } else { "Next" }

  <h3 class="by-shares">"{@turn}, from equal shares"</h3>
  <p>
    "Of the outings that aren't passed over, each round buys the one with the lowest fare: the most that one supporter has to pay."
  </p>
  <ol class="purchases">
    for i, purchase in planner.season.ledger.purchases key i {
      <li>
        <button class="plain line" aria-pressed={i == current} on.click={on.pick(i)}>
          <span>"{i + 1}. {short_title(purchase.outing)}"</span>
          <b>{money(purchase.fare)}</b>
        </button>
      </li>
    }
  </ol>
  <p class="leftover">
    if planner.spends_rest {
      "What's left in each share carries over to any top-up rounds."
    } else {
      "{money(planner.season.left_in_shares())} stays in the shares. "
      "It can't go to outings that its owners didn't tick."
    }
  </p>
  <p>
    "An outing's newcomers are its supporters who ticked nothing booked or bought so far. It's "
    "passed over while another on its date has more of them and can be afforded. So is a free "
    "outing with no newcomers, if another on its date has more ticks."
  </p>
}

view Elected() {
  <h3 class="by-vote">"Then, by the vote"</h3>
  <p>
    "Its {money(planner.season.pot)} goes to the most ticked outings that fit and have a free date."
  </p>
  <ol class="elected">
    for outing in planner.season.elected {
      <li class="line">
        <span>{short_title(outing)}</span>
        <b>{planner.club.support(outing).with_noun("tick", "ticks")}</b>
      </li>
    }
  </ol>
}

view TopUps(current: Size, on.pick: Size) {
  <h3 class="by-top-ups">"Last, with top-ups"</h3>
  <p>
    "Of the ticked outings that have a free date and fit in what's unspent, each round buys the one "
    "with the most newcomers: supporters who ticked nothing booked or chosen so far, even by the "
    "vote. Every member gets the least top-up that lets its supporters pay."
  </p>
  <ol class="top-ups">
    for i, round in planner.season.top_up_rounds key i {
      index = planner.season.ledger.purchases.size + i
      <li>
        <button class="plain line" aria-pressed={index == current} on.click={on.pick(index)}>
          <span>"{index + 1}. {short_title(round.purchase.outing)}"</span>
          <b>"{money(round.top_up)} top-up"</b>
        </button>
      </li>
    }
  </ol>
  <p class="unspent">
    "{money(planner.season.unspent(planner.club))} stays unspent. A top-up is leave to spend, not "
    "new money, so the balances may come to more than the club has."
  </p>
}

view Purses(round: Round) {
  // In the top-up rounds, a full gauge is a share with all of its top-ups.
  live topped_up = if round.top_up_round is none { 0 } else { planner.season.topped_up() }
  live full = planner.season.share + @topped_up

  <ul class="purses" aria-label="What each member has left">
    for i, member in planner.club.members {
      (left, paid) = (round.balances[i], round.purchase.payments[i])
      <li class.supporter={member.has_ticked(round.purchase.outing)}>
        <span class="owner">{member.name}</span>
        <span class="gauge" aria-hidden="true">
          <Fill class="by-shares" part={left} whole={@full}/>
          <Fill class="paid" part={paid} whole={@full}/>
        </span>
        <small class="left">"{money(left)} left"</small>
        if paid > 0 { <small class="paid">"pays {money(paid)}"</small> }
      </li>
    }
  </ul>
}
