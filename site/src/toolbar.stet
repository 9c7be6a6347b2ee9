// The buttons at the top of the page.
import icons { Icon }
import ./planner

pub view Toolbar() {
  <div class="tools">
    <button
      class="ghost icon"
      aria-label="Undo"
      data-tip="Undo"
      disabled={not planner.can_undo}
      on.click={planner.undo_change()}
    >
      <Icon name={icons.undo_2}/>
    </button>
    <button
      class="ghost icon"
      aria-label="Redo"
      data-tip="Redo"
      disabled={not planner.can_redo}
      on.click={planner.redo_change()}
    >
      <Icon name={icons.redo_2}/>
    </button>
  </div>
}
