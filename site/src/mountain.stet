// The picture at the top of the page. The more outings a member can join, the higher they stand.
import ./camps { Spot, top_camp }
import ./club { Terrain }
import ./dialogs
import ./planner
import ./scenery { Figure, Land }
import ./words

pub view Mountain() {
  live spots = camps.arrange(planner.club, planner.season)

  <section class="mountain" aria-label="Who gets to hike">
    <Caption/>
    <div class="slope">
      <Land/>
      for spot in @spots key spot.member.id { <Hiker spot={spot}/> }
    </div>
    <ol class="camps" aria-label="Members by how many outings they can join">
      for camp in 0..=top_camp {
        count = @spots.count(spot => spot.camp == camp)
        <li class.stranded={camp == 0 and count > 0} class.deserted={count == 0}>
          <strong>{count}</strong>
          " "
          <span>{camp_name(camp)}</span>
        </li>
      }
    </ol>
  </section>
}

fn camp_name(camp: Int) -> Text {
  if camp == 0 { return "with nothing" }
  if camp == top_camp { return "with {camp} or more" }
  "with {camp.with_noun("outing", "outings")}"
}

view Caption() {
  live has_grey = planner.club.members.any(member => planner.club.taste(member) is none)

  <div class="caption">
    <p class="club">
      <span class="club-name">{planner.club.name}</span>
      if planner.is_example {
        <span>"is an example."</span>
        <button class="link" on.click={dialogs.open(:club_form(planner.club, true))}>
          "Start your own club"
        </button>
      }
    </p>
    <h2 class="finding" aria-live="polite">
      {words.headline(planner.left_out.size, planner.club.members.size)}
    </h2>
    <p class="guide">
      "The more outings someone can join, the higher they stand. "
      if planner.club.outings.is_empty() {
        "Add some outings below, for the members to tick."
      } else {
        "Slide money from the vote into equal shares, and see who leaves the bus stop."
      }
    </p>
    <p class="legend">
      "Mostly ticked:"
      for terrain in Terrain.all {
        <span class="terrain" data-terrain={terrain.name}>{terrain.label}</span>
      }
      if @has_grey { <span class="terrain">"Ticked nothing"</span> }
    </p>
  </div>
}

// The Tab key skips the hikers, since the table of ticks opens the same ballots.
view Hiker(spot: Spot) {
  live label = "{spot.member.name}: {spot.outings.with_noun("outing", "outings")}"

  <button
    class="plain hiker"
    tabindex="-1"
    aria-label={@label}
    data-tip={@label}
    data-terrain={planner.club.taste(spot.member)?.name}
    style.left="{spot.x}%"
    style.bottom="{spot.y}%"
    style.width="{spot.width}%"
    style.z-index={(1000.0 - 10.0 * spot.y).to_int_clamped(0, 1000)}
    on.click={dialogs.open(:member_form(spot.member))}
  >
    <Figure/>
  </button>
}
