// The form that adds an outing, or changes or removes one.
import time
import widgets/dialog
import ./club { Name, Outing, Terrain }
import ./editor { Amount, Editor, NameField }
import ./edits
import ./planner

// An edit that's held until someone says what becomes of these supporters' ticks.
data Question { before: Outing, after: Outing, supporters: List<Name> }

pub view OutingForm(before: Outing?) {
  var name: Text = before?.name else ""
  var date = before?.date
  var cost: Amount? = before.map(outing => Amount.units(outing.cost))
  var terrain = before?.terrain else Terrain.hills
  var is_booked = before?.is_booked else false
  var problem: Text? = none
  var question: Question? = none

  live entered: Outing? = entry(@name, @date, @cost, @terrain, @is_booked)

  fn save() {
    outing = copy @entered else {
      @problem = "An outing needs a name, a date and a cost."
      return
    }

    @question = question_about(before, outing)
    if @question is not none { return }
    @problem = editor.submit(it => match before {
      some(old_outing) => edits.replace_outing(edit it, old_outing, outing)
      none => edits.add_outing(edit it, outing)
    })
  }

  fn answer(keeps_ticks: Bool) {
    asked = @question.take() else return
    @problem = editor.submit(it => if keeps_ticks {
      edits.replace_outing(edit it, asked.before, asked.after)
    } else {
      edits.replace_and_clear_outing(edit it, asked.before, asked.after, asked.supporters)
    })
  }

  fn remove() {
    outing = before else return
    @problem = editor.submit(it => edits.remove_outing(edit it, outing))
  }

  <Editor
    title={if before is none { "New outing" } else { "Edit outing" }}
    problem={@problem}
    can_remove={before is not none}
    on.save={save()}
    on.remove={remove()}
  >
    <NameField name={edit @name}/>
    <label>"Date" <input type="date" required value={edit @date}/></label>
    <label>
      "Cost of the bus ({planner.club.currency.sign})"
      <input inputmode="decimal" required value={edit @cost}/>
    </label>
    <label>
      "Terrain"
      <select value={edit @terrain}>
        for choice in Terrain.all { <option value={choice.name}>{choice.label}</option> }
      </select>
    </label>
    <label><input type="checkbox" checked={edit @is_booked}/>"Already booked"</label>
  </Editor>
  if @question is some(asked) {
    <KeepTicks question={asked} on.answer={answer(value)} on.back={@question = none}/>
  }
}

// Another tab may have ticked the outing since the form opened. There's nothing to ask if the edit
// will be refused, as when that tab changed the outing itself, or a booking doesn't fit.
fn question_about(edited: Outing?, after: Outing) -> Question? {
  before = try edited
  var newest = planner.newest_club()
  supporters = edits.ticks_in_doubt(newest, before, after)
  if supporters.is_empty() { return none }
  edits.replace_outing(edit newest, before, after) catch _ { return none }
  Question { before, after, supporters }
}

view KeepTicks(question: Question, on.answer: Bool, on.back) {
  live title = "Keep its {question.supporters.size.with_noun("tick", "ticks")}?"

  <dialog.AlertDialog aria-label={@title} on.close={on.back()}>
    <div class="stack question">
      <h2 tabindex="-1" autofocus>{@title}</h2>
      <p>
        "This outing was ticked with another date or terrain. If you keep the ticks, "
        if question.after.is_booked {
          "a member may be counted as going on a walk that they never saw."
        } else {
          "a share may pay for a walk that its owner never saw."
        }
      </p>
      <footer class="row">
        <button on.click={on.back()}>"Back"</button>
        <button class="end" on.click={on.answer(false)}>"Clear ticks"</button>
        <button on.click={on.answer(true)}>"Keep ticks"</button>
      </footer>
    </div>
  </dialog.AlertDialog>
}

// Its id is set when it's saved.
fn entry(name: Str, date: time.Date?, cost: Amount?, terrain: Terrain, is_booked: Bool) -> Outing? {
  Outing {
    id: 0,
    name: try editor.read_name(name),
    date: try date,
    cost: (try cost).units,
    terrain,
    is_booked,
  }
}
