// What the page shows when the browser's copy of the club is in trouble.
import browser
import router
import widgets/dialog
import ./saving
import ./transfer

// This stays up for as long as the tab shows anything that isn't saved.
pub view SavingAlert() {
  task guard_changes { await router.ask_before_leaving("Leave without saving?") }

  <div class="alert danger row saving-alert" role="alert">
    if saving.is_contested { <WhichClubToKeep/> } else { <FailedSave/> }
  </div>
}

view FailedSave() {
  <p>"This browser couldn't save the latest changes. They will go when the page closes."</p>
  <button on.click={transfer.save_file()}>"Save it to a file"</button>
}

view WhichClubToKeep() {
  <p>
    "This tab has changes that couldn't be saved, and another tab has saved the club since. "
    "Which do you want to keep? The one that you don't keep will be lost."
  </p>
  <button on.click={transfer.save_file()}>"Save this tab's club to a file"</button>
  <button on.click={saving.keep_own_club()}>"Keep this tab's club"</button>
  <button on.click={saving.keep_other_club()}>"Keep the other tab's club"</button>
}

pub view Unreadable() {
  <div class="alert warning stack" role="alert">
    <p>
      "The club that this browser saved can't be read. A newer release of this page may have saved "
      "it, so try reloading."
    </p>
    <div class="row">
      <button on.click={save_unreadable()}>"Save it to a file"</button>
      <button on.click={await give_up()}>"Start again"</button>
    </div>
  </div>
}

fn save_unreadable() {
  if saving.saved_text() is some(text) { Files.download(File([text], "hiking-club.json")) }
}

fn give_up() {
  before = saving.saved_text()
  question = "Replace the club that can't be read?"
  detail = "To keep it, save it to a file first."
  if not await dialog.confirm(question, detail, accept: "Replace", is_destructive: true) { return }

  // Another tab may have started again meanwhile.
  if saving.saved_text() == before { saving.start_again() }
}
