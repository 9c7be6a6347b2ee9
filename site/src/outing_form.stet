// The form that adds an outing, or changes or removes one.
import time
import ./club { Outing, Terrain }
import ./editor { Amount, Editor, NameField }
import ./edits
import ./planner

pub view OutingForm(before: Outing?) {
  var name: Text = before?.name else ""
  var date = before?.date
  var cost: Amount? = before.map(outing => Amount.units(outing.cost))
  var terrain = before?.terrain else Terrain.hills
  var problem: Text? = none

  live entered: Outing? = entry(@name, @date, @cost, @terrain)

  fn save() {
    outing = copy @entered else {
      @problem = "An outing needs a name, a date and a cost."
      return
    }

    @problem = editor.submit(it => match before {
      some(old_outing) => edits.replace_outing(edit it, old_outing, outing)
      none => edits.add_outing(edit it, outing)
    })
  }

  fn remove() {
    outing = before else return
    @problem = editor.submit(it => edits.remove_outing(edit it, outing))
  }

  <Editor
    title={if before is none { "New outing" } else { "Edit outing" }}
    problem={@problem}
    can_remove={before is not none}
    on.save={save()}
    on.remove={remove()}
  >
    <NameField name={edit @name}/>
    <label>"Date" <input type="date" required value={edit @date}/></label>
    <label>
      "Cost of the bus ({planner.club.currency.sign})"
      <input inputmode="decimal" required value={edit @cost}/>
    </label>
    <label>
      "Terrain"
      <select value={edit @terrain}>
        for choice in Terrain.all { <option value={choice.name}>{choice.label}</option> }
      </select>
    </label>
  </Editor>
}

// Its id is set when it's saved.
fn entry(name: Str, date: time.Date?, cost: Amount?, terrain: Terrain) -> Outing? {
  Outing {
    id: 0,
    name: try editor.read_name(name),
    date: try date,
    cost: (try cost).units,
    terrain,
  }
}
