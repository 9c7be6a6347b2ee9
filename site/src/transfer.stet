// Getting a club into and out of the page.
import browser
import json
import widgets/dialog
import widgets/toasts
import ./club { Club }
import ./club_file { Problem }
import ./edits
import ./example
import ./planner
import ./words

// The largest club's file is well under this.
const max_file_bytes = 1_000_000

pub fn save_file() {
  Files.download(File([json.encode(planner.club)], "hiking-club.json"))
}

pub action open_file(file: File) {
  queue if running

  opened = await read_club(file) catch problem {
    toasts.show(problem.message(), kind: :error)
    return
  }

  await replace_club(opened)
}

fn read_club(file: File) -> Club {
  if Files.size(file) > max_file_bytes { fail Problem.not_a_club }
  club_file.read_club(await Files.read_text(file) else fail Problem.not_a_club)
}

pub action load_example() {
  skip if running

  await replace_club(example.ramblers())
}

// Undo doesn't outlast a reload, so this asks before it replaces anyone's own work.
fn replace_club(next: Club) {
  before = planner.newest_club()
  if before != example.ramblers() {
    question = "Replace {before.name}?"
    detail = "The page holds one club at a time. To keep this one, save it to a file first."
    if not await dialog.confirm(question, detail, accept: "Replace", is_destructive: true) {
      return
    }
  }

  planner.change(it => edits.replace_club(edit it, before, next)) catch _ {
    toasts.show("The club was changed in another tab, so it wasn't replaced.", kind: :error)
  }
}

pub action copy_program() {
  skip if running

  if await Clipboard.write(words.program(planner.club, planner.season)) {
    toasts.show("The program is copied.", kind: :success)
  } else {
    toasts.show("This browser wouldn't copy it.", kind: :error)
  }
}
