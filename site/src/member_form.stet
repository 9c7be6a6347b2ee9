// One member's ballot, with what their share has paid for.
import ./club { Member, Outing }
import ./editor { Editor, NameField }
import ./edits
import ./planner
import ./words { money }

pub view MemberForm(before: Member?) {
  var name: Text = before?.name else ""
  var ticks: Set<Size> = before?.ticks else Set<Size>()
  var ticked_here = List<Outing>()
  var problem: Text? = none

  // Where this member is in the ledger, if they're in it yet.
  live position = planner.club.members.find_where(member => member.id == before?.id)

  fn set_tick(outing: Outing, is_ticked: Bool) {
    if is_ticked {
      @ticks.add(outing.id)
      @ticked_here.push(outing)
    } else {
      @ticks.swap_remove(outing.id)
      @ticked_here.retain(it => it.id != outing.id)
    }
  }

  fn save() {
    valid_name = editor.read_name(@name) else {
      @problem = "A member needs a name."
      return
    }

    member = Member { id: 0, name: valid_name, ticks: @ticks }
    @problem = editor.submit(it => {
      edits.check_unchanged(it, @ticked_here)
      match before {
        some(old_member) => edits.replace_member(edit it, old_member, member)
        none => edits.add_member(edit it, member)
      }
    })
  }

  fn remove() {
    member = before else return
    @problem = editor.submit(it => edits.remove_member(edit it, member))
  }

  <Editor
    title={before?.name else "New member"}
    problem={@problem}
    can_remove={before is not none}
    on.save={save()}
    on.remove={remove()}
  >
    if @position is some(at) { <Account position={at}/> }
    <NameField name={edit @name}/>
    <fieldset>
      <legend>"Would join"</legend>
      if planner.club.outings.is_empty() {
        <p class="muted">"There are no outings to tick yet."</p>
      }
      <div class="choices">
        for outing in planner.club.calendar() {
          <label>
            <input
              type="checkbox"
              aria-label={words.title(outing)}
              checked={@ticks.has(outing.id)}
              on.change={set_tick(outing, checked)}
            />
            <span class="terrain" data-terrain={outing.terrain.name}>{words.title(outing)}</span>
            <Charge outing={outing} position={@position}/>
          </label>
        }
      </div>
    </fieldset>
  </Editor>
}

view Account(position: Size) {
  left = planner.season.balances().get(position) else return
  (share, topped_up) = (planner.season.share, planner.season.topped_up())

  <p class="account">
    "Has spent {money(share + topped_up - left)} of a {money(share)} share"
    if planner.spends_rest { " and {money(topped_up)} of top-ups" }
    ", and has {money(left)} left."
    if topped_up > 0 { " A top-up is leave to spend, not new money." }
  </p>
}

view Charge(outing: Outing, position: Size?) {
  if paid_toward(outing, position) is some(paid) and paid > 0 {
    <small class="charge">"Pays {money(paid)}"</small>
  } else if planner.season.outings.has(outing) {
    <small class="charge">"In the season"</small>
  }
}

fn paid_toward(outing: Outing, position: Size?) -> Int? {
  purchase = try planner.season.purchase(outing)
  purchase.payments.get(try position)
}
