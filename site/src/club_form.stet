// The form for the club's name and budget, which also starts a new club.
import ./club { Club, Currency }
import ./editor { Amount, Editor, NameField }
import ./edits
import ./planner

pub view ClubForm(before: Club, is_new: Bool) {
  var name: Text = if is_new { "" } else { before.name }
  var budget: Amount? = if is_new { none } else { Amount.units(before.budget) }
  var currency = before.currency
  var problem: Text? = none

  fn save() {
    (some(valid_name), some(amount)) = (editor.read_name(@name), @budget) else {
      @problem = "A club needs a name and a budget."
      return
    }

    @problem = editor.submit(it => {
      if is_new {
        after = Club { name: valid_name, currency: @currency, budget: amount.units }
        edits.replace_club(edit it, before, after)
      } else {
        edits.set_details(edit it, before, valid_name, @currency, amount.units)
      }
    })
  }

  <Editor
    title={if is_new { "Start your own club" } else { "Name and budget" }}
    problem={@problem}
    on.save={save()}
  >
    if is_new and not planner.is_example {
      <p class="alert warning">
        "This replaces {planner.club.name}. To keep that, save it to a file first."
      </p>
    }
    <NameField name={edit @name}/>
    <label>
      "Bus budget for the season" <input inputmode="decimal" required value={edit @budget}/>
    </label>
    <label>
      "Currency"
      <select value={edit @currency}>
        for choice in Currency.all { <option value={choice.name}>{choice.label}</option> }
      </select>
    </label>
  </Editor>
}
