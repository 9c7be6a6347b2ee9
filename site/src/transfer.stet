// Getting a club into and out of the page.
import browser
import widgets/dialog
import widgets/toasts
import ./club { Club }
import ./club_file { Contents, Problem }
import ./edits
import ./example
import ./history
import ./planner
import ./saving
import ./words

// The largest club's file is well under this.
const max_file_bytes = 1_000_000

pub fn save_file() {
  text = club_file.write_club(planner.club, planner.percent, planner.spends_rest)
  Files.download(File([text], "hiking-club.json"))
}

var chosen_files = Deque<File>()

pub fn open_file(file: File) { @chosen_files.push_back(file) }

// This isn't an action, since a question that's asked for the file button's handler is withdrawn,
// as if the page had moved on.
task open_chosen_files {
  loop {
    await until not @chosen_files.is_empty()
    if @chosen_files.pop_front() is some(file) { await replace_from(file) }
  }
}

fn replace_from(file: File) {
  opened = await read_club(file) catch problem {
    toasts.show(problem.message(), kind: :error)
    return
  }

  if not await replace_club(opened.club) { return }
  if opened.percent is some(percent) { planner.slide_to(percent) }
  planner.set_spends_rest(opened.spends_rest)
}

fn read_club(file: File) -> Contents {
  if Files.size(file) > max_file_bytes { fail Problem.not_a_club }
  club_file.read_club(await Files.read_text(file) else fail Problem.not_a_club)
}

pub action load_example() {
  skip if running

  _ = await replace_club(example.ramblers())
}

// Undo doesn't outlast a reload, so this asks before it replaces anyone's own work. It returns
// whether it replaced the club.
fn replace_club(next: Club) -> Bool {
  before = planner.newest_club()
  if before != example.ramblers() {
    question = "Replace {before.name}?"
    detail = "The page holds one club at a time. To keep this one, save it to a file first."
    if not await dialog.confirm(question, detail, accept: "Replace", is_destructive: true) {
      return false
    }
  }

  history.change(it => edits.replace_club(edit it, before, next)) catch _ {
    toasts.show("The club was changed in another tab, so it wasn't replaced.", kind: :error)
    return false
  }

  not saving.is_unreadable
}

pub action copy_program() {
  skip if running

  if await Clipboard.write(words.program()) {
    toasts.show("The program is copied.", kind: :success)
  } else {
    toasts.show("This browser wouldn't copy it.", kind: :error)
  }
}
