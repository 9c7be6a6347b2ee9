// One outing in full: why it was chosen or wasn't, who ticked it, and what each of them pays.
import widgets/dialog
import ./club { Outing }
import ./dialogs
import ./outcome { Outcome }
import ./planner
import ./words { money }

pub view Receipt(outing: Outing) {
  live fate = outcome.of(outing, planner.club, planner.season)

  <dialog.Dialog aria-label={outing.name} on.close={dialogs.close()}>
    <div class="stack">
      <hgroup>
        <h2 tabindex="-1" autofocus>{outing.name}</h2>
        <p class="terrain" data-terrain={outing.terrain.name}>
          "{outing.terrain.label} · {words.day(outing.date)} · {money(outing.cost)}"
        </p>
      </hgroup>
      <p class="reason" class.chosen={@fate.is_chosen()}>{explain(@fate, outing)}</p>
      if @fate is :booked and planner.club.support(outing) == 0 {
        <p class="muted">"Nobody ticked it."</p>
      } else {
        <Supporters outing={outing}/>
      }
      <footer class="row">
        <button on.click={dialogs.open(:outing_form(outing))}>"Edit"</button>
        <button class="end" on.click={dialogs.close()}>"Close"</button>
      </footer>
    </div>
  </dialog.Dialog>
}

fn explain(fate: Outcome, outing: Outing) -> Text {
  match fate {
    :booked => "Already booked. The club pays for it before any shares are made."
    :bought(fare) =>
      "Chosen, and paid from its supporters' shares. Nobody pays more than {money(fare)}."
    :elected => "Chosen by the popularity vote, and paid from its pot. Nobody's share is touched."
    :topped_up(top_up, fare) =>
      "Chosen with a top-up of {money(top_up)} for every member, and paid by its supporters. "
        + "Nobody pays more than the fare of {money(fare)}."
    :unticked => "Not chosen, because nobody ticked it."
    :clashes(rival) => "Not chosen, and {rival.name} has its date."
    :too_dear(supporters_hold, left_in_pot) =>
      "Not chosen. Its supporters have {money(supporters_hold)} left in their shares, "
        + "and the vote has {money(left_in_pot)}. One or the other has to pay for all of it."
    :over_budget(unspent) => "Not chosen. It costs {money(outing.cost)}, which is more than the {money(unspent)} that's unspent."
  }
}

view Supporters(outing: Outing) {
  <ul class="supporters" aria-label="Who ticked it">
    for i, member in planner.club.members {
      if not member.has_ticked(outing) { continue }
      <li>
        <span>{member.name}</span>
        if planner.season.purchase(outing) is some(purchase) {
          <b>{money(purchase.payments[i])}</b>
        }
      </li>
    }
  </ul>
}
