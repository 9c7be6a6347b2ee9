// What the forms share: their dialog, their buttons, and the reading of names and sums.
import router
import unicode
import widgets/dialog
import ./club { Club, Name }
import ./dialogs
import ./edits { Refusal }
import ./history
import ./words

// A sum of money as it's typed.
pub type Amount = Decimal(2) where 0 <= it <= 1_000_000, "Enter a sum from 0 to 1,000,000."

pub fn read_name(typed: Str) -> Name? { Name.of(unicode.trim(typed)) }

// Makes a form's change and closes the form, or else returns why it couldn't.
pub fn submit(make_change: fn(edit Club) fails Refusal) -> Text? {
  history.change(make_change) catch refusal { return words.refusal(refusal) }
  dialogs.close()
  none
}

// A click outside doesn't close it, which would lose what has been typed.
pub view Editor(
  title: Str,
  problem: Text?,
  can_remove: Bool = false,
  children: view(),
  on.save,
  on.remove,
) {
  var has_entries = false

  task guard_entries {
    run while @has_entries

    await router.ask_before_leaving("Leave without saving?")
  }

  <dialog.AlertDialog aria-label={title} on.close={dialogs.close()}>
    <form on.input={@has_entries = true} on.submit={on.save()}>
      <h2>{title}</h2>
      children()
      if problem is some(text) { <p class="alert danger" role="alert">{text}</p> }
      <footer class="row">
        if can_remove {
          <button type="button" class="ghost danger" on.click={on.remove()}>"Remove"</button>
        }
        <button type="button" class="end" on.click={dialogs.close()}>"Cancel"</button>
        <button class="primary">"Save"</button>
      </footer>
    </form>
  </dialog.AlertDialog>
}

pub view NameField(edit name: Text) {
  <label>
    "Name" <input required autofocus maxlength="60" autocomplete="off" value={edit @name}/>
  </label>
}
