// The table of who has ticked what, with a row for each member and a column for each outing.
import fields
import icons { Icon }
import extra/data_table
import ./club { Club, Member, Outing }
import ./dialogs
import ./edits
import ./history
import ./planner
import ./words

// `joinable` is the number that the row was sorted by, which ticks may since have changed.
data Row { id: Size, name: Text, joinable: Size }
pub Row is fields.Fields

pub view Ballots() {
  live outings = Map.of(planner.club.calendar(), outing => ("outing_{outing.id}", outing))
  live columns = [
    data_table.column("name", "Member", width: 136),
    data_table.column("joinable", "Can join", width: 100, searchable: false),
  ]
    + @outings.map(
      (field, outing) => data_table.column(
        field,
        outing.name,
        width: 48,
        cell_class: "tick-cell",
        has_data: false,
      )
    )
  var rows = current_rows()

  live table =
    data_table.table(@rows, row => "{row.id}", @columns, default_sort: "name", is_paged: false)

  // Anything but a tick sorts the rows afresh. If a tick did, the next could go to another member.
  task sort_afresh {
    restart on @table.sorts, without_ticks(planner.club), planner.percent, planner.spends_rest

    @rows = current_rows()
  }

  <section class="ballots" aria-label="Members' ticks">
    <header>
      <div>
        <h2>"Who would join what"</h2>
        <p class="muted">"The season is counted again at each tick. Shaded outings are in it."</p>
      </div>
      <data_table.Search table={@table} label="Find a member"/>
      <button on.click={dialogs.open(:member_form(none))}>
        <Icon name={icons.plus}/>"Add a member"
      </button>
    </header>
    <data_table.Table
      table={@table}
      label="Ticks"
      empty="Add the club's members, and tick the outings that each would join."
      cards={false}
      class="pin-first"
    >
      view header(index, column) {
        if @outings.get(column.field) is some(outing) {
          <OutingHeader outing={outing}/>
        } else {
          <data_table.Header table={@table} index={index} column={column}/>
        }
      }
      view cell(row, field) {
        member = planner.club.member(row.id) else return
        if @outings.get(field) is some(outing) {
          <Tick member={member} outing={outing}/>
        } else if field == "name" {
          <button class="link name" on.click={dialogs.open(:member_form(member))}>
            {row.name}
          </button>
        } else {
          joinable = planner.season.joinable(member)
          <span class="joinable" class.nothing={joinable == 0}>"{joinable}"</span>
        }
      }
    </data_table.Table>
  </section>
}

fn current_rows() -> List<Row> {
  planner.club.members.map(member => {
    Row { id: member.id, name: member.name, joinable: planner.season.joinable(member) }
  })
}

// All of a club that the rows depend on, apart from its ticks.
fn without_ticks(club: Club) -> (Int, List<Outing>, List<(Size, Text)>) {
  (club.budget, club.outings, club.members.map(member => (member.id, Text(member.name))))
}

view OutingHeader(outing: Outing) {
  live is_chosen = planner.season.outings.has(outing)

  <th
    scope="col"
    class.chosen={@is_chosen}
    data-terrain={outing.terrain.name}
    data-tip={words.title(outing)}
  >
    <span class="upright">
      <b>{outing.name}</b>
      <small>{words.short_date(outing.date)}</small>
    </span>
    if @is_chosen { <span class="sr-only">"In the season"</span> }
  </th>
}

view Tick(member: Member, outing: Outing) {
  <label
    class="tick"
    class.chosen={planner.season.outings.has(outing)}
    data-terrain={outing.terrain.name}
  >
    <input
      type="checkbox"
      aria-label="{member.name}: {words.title(outing)}"
      checked={member.has_ticked(outing)}
      on.change={history.change(club => edits.set_tick(edit club, member, outing, checked))}
    />
  </label>
}
