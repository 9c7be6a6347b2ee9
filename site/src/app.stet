import icons { Icon }
import site
import widgets/dialog
import widgets/shortcuts
import widgets/tabs
import widgets/toasts
import widgets/tooltips
import ./ballots { Ballots }
import ./club_form { ClubForm }
import ./dialogs
import ./history
import ./left_out { LeftOut }
import ./member_form { MemberForm }
import ./mountain { Mountain }
import ./outing_form { OutingForm }
import ./planner
import ./program { Program }
import ./receipt { Receipt }
import ./replay { Replay }
import ./rescue { SavingAlert, Unreadable }
import ./saving
import ./slider { Slider }
import ./toolbar { Toolbar }

const config = site.Config { base: "./" }

// All that the page saves goes in the one area that outlasts a crash.
claim before Storage.set(area, _, _) { area == :unsent }

// Nothing is saved in a way that would skip the warning, or the question of which club to keep.
claim never uses Storage.set except [saving.save]

table Part | label: Str {
  season   | "The season"
  ballots  | "Members' ticks"
  count    | "The count"
}

type Shortcut = undo | redo

const commands = [
  shortcuts.Command { id: Shortcut.undo, label: "Undo", keys: "mod+z" },
  shortcuts.Command { id: Shortcut.redo, label: "Redo", keys: "mod+shift+z" },
]

view Page() {
  var listener = shortcuts.Listener()

  <div class="page" on.keydown={if @listener.press(event, commands) is some(id) { run(id) }}>
    <header class="top">
      <h1><Icon name={icons.mountain_snow}/>"A Season Everyone Hikes"</h1>
      if not saving.is_unreadable { <Toolbar/> }
    </header>
    <main>
      if saving.is_unreadable {
        <Unreadable/>
      } else {
        if saving.is_unsaved { <SavingAlert/> }
        <Mountain/>
        <Slider/>
        <Parts/>
      }
    </main>
    <Promises/>
    <OpenDialog/>
    <dialog.ConfirmDialog/>
    <toasts.ToastList/>
    <tooltips.Tooltips/>
  </div>
}

fn run(shortcut: Shortcut) {
  match shortcut {
    :undo => history.undo_change()
    :redo => history.redo_change()
  }
}

view Parts() {
  var shown = Part.season

  <tabs.Tabs
    id="parts"
    aria-label="Parts"
    items={Part.all}
    selected={@shown}
    on.select={@shown = value}
  >
    view label(tab) { {tab.label} }
  </tabs.Tabs>
  <tabs.Panel id="parts">
    match @shown {
      :season => <div class="season"><LeftOut/><Program/></div>
      :ballots => <Ballots/>
      :count => <Replay/>
    }
  </tabs.Panel>
}

view Promises() {
  <footer class="promises">
    <p>
      <Icon name={icons.hand_coins}/>
      "A share pays only for outings that its owner ticked, and never goes below zero."
    </p>
    <p><Icon name={icons.bus}/>"The chosen outings never cost more than the budget."</p>
    <p><Icon name={icons.calendar_check}/>"Two outings on the same date are never both chosen."</p>
  </footer>
}

view OpenDialog() {
  shown = dialogs.shown else return

  match shown {
    :receipt(outing) => if planner.club.outings.has(outing) { <Receipt outing={outing}/> }
    :outing_form(before) => <OutingForm key={before?.id} before={before}/>
    :club_form(before, is_new) => <ClubForm key={is_new} before={before} is_new={is_new}/>
    :member_form(before) => <MemberForm key={before?.id} before={before}/>
  }
}
