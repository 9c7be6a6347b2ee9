// Who has nothing to join, what they wanted, and what would help.
import avatar { Avatar }
import icons { Icon }
import ./bars
import ./club { Member }
import ./dialogs
import ./history
import ./planner
import ./remedies { Change }
import ./season { plan }
import ./sweep { Stop }
import ./words

pub view LeftOut() {
  <aside class="left-out" aria-label="Left with nothing" tabindex="-1">
    <h2>"Left with nothing"</h2>
    if planner.club.members.is_empty() {
      <p class="muted">"There are no members yet."</p>
      <button on.click={dialogs.open(:member_form(none))}>
        <Icon name={icons.plus}/>"Add a member"
      </button>
    } else if planner.left_out.is_empty() {
      <p class="nobody"><Icon name={icons.bus}/>"Nobody. Every member is on a bus this season."</p>
    } else {
      <Suggestions/>
      <ul>
        for member in planner.left_out { <li><Person member={member}/></li> }
      </ul>
    }
  </aside>
}

view Suggestions() {
  live found = remedies.suggest(planner.club, planner.percent, planner.season)
  live best = if bars.are_stale { none } else { sweep.best(bars.stops, planner.percent) }

  if not planner.spends_rest { <SuggestedSwitch/> }
  if @best is some(stop) and stop.left_out < planner.left_out.size {
    <SuggestedSetting stop={stop}/>
  }
  for remedy in @found key words.suggestion(remedy.change) {
    <Suggestion
      label={words.suggestion(remedy.change)}
      left_out={remedy.left_out}
      newly_left_out={remedy.newly_left_out}
      caveat={caveat_of(remedy.change)}
      on.accept={history.change(it => remedy.change.apply(edit it))}
    />
  }
}

// Top-ups take no outing away, so they leave nobody newly out.
view SuggestedSwitch() {
  live remaining = sweep.stop_at(planner.club, planner.percent, true).left_out

  if @remaining >= planner.left_out.size { return }
  <Suggestion
    label="Spend what's left"
    left_out={@remaining}
    newly_left_out={[]}
    on.accept={planner.set_spends_rest(true)}
  />
}

view SuggestedSetting(stop: Stop) {
  live there = plan(planner.club, stop.percent, planner.spends_rest)

  <Suggestion
    label="Slide to {stop.percent}% in shares"
    left_out={stop.left_out}
    newly_left_out={planner.season.newly_left_out(planner.club, @there)}
    on.accept={planner.slide_to(stop.percent)}
  />
}

fn caveat_of(change: Change) -> Text? {
  :move(outing, _) = change else return none
  "Counts on the {planner.club.support(outing).with_noun("member", "members")} who ticked it still coming"
}

view Suggestion(
  label: Str,
  left_out: Size,
  newly_left_out: List<Member>,
  caveat: Text? = none,
  on.accept,
) {
  <button class="plain suggestion" on.click={on.accept()}>
    <span>
      <b>{label}</b>
      <small>
        if left_out == 0 { "Leaves nobody out" } else { "Leaves {left_out} out" }
      </small>
      if not newly_left_out.is_empty() {
        names = words.first_few(newly_left_out.map(member => member.name))
        <small class="newly">"{names} would be newly left out"</small>
      }
      if caveat is some(text) { <small class="caveat">{text}</small> }
    </span>
    <Icon name={icons.arrow_right}/>
  </button>
}

view Person(member: Member) {
  live ticked = planner.club.calendar().filter(outing => member.has_ticked(outing))

  <button class="plain person" on.click={dialogs.open(:member_form(member))}>
    <Avatar name={member.name} aria-hidden="true"/>
    <span class="about">
      <b>{member.name}</b>
      <small>
        if @ticked.is_empty() {
          "Ticked nothing"
        } else {
          "Wanted {words.first_few(@ticked.map(outing => outing.name))}"
        }
      </small>
    </span>
  </button>
}
