// The buttons at the top of the page.
import icons { Icon }
import uploads
import widgets/menus { Menu, MenuItem }
import ./dialogs
import ./history
import ./planner
import ./transfer

pub view Toolbar() {
  <div class="tools">
    <button
      class="ghost icon"
      aria-label="Undo"
      data-tip="Undo"
      disabled={not history.can_undo}
      on.click={history.undo_change()}
    >
      <Icon name={icons.undo_2}/>
    </button>
    <button
      class="ghost icon"
      aria-label="Redo"
      data-tip="Redo"
      disabled={not history.can_redo}
      on.click={history.redo_change()}
    >
      <Icon name={icons.redo_2}/>
    </button>
    <uploads.FileButton
      class="ghost icon"
      aria-label="Open a file"
      data-tip="Open a file"
      accept=".json"
      multiple={false}
      on.files={for file in value { transfer.open_file(file) }}
    >
      <Icon name={icons.folder_open}/>
    </uploads.FileButton>
    <ClubMenu/>
  </div>
}

view ClubMenu() {
  <Menu class="ghost" aria-label="Club menu">
    view label() {
      <Icon name={icons.menu}/><span class="wide-only">"Club"</span>
    }
    <MenuItem on.click={dialogs.open(:club_form(planner.club, false))}>"Name and budget…"</MenuItem>
    <MenuItem on.click={transfer.copy_program()}>"Copy the program"</MenuItem>
    <MenuItem on.click={transfer.save_file()}>"Save to a file"</MenuItem>
    <hr/>
    <MenuItem on.click={dialogs.open(:club_form(planner.club, true))}>"New club…"</MenuItem>
    <MenuItem on.click={transfer.load_example()}>"Load the example"</MenuItem>
  </Menu>
}
