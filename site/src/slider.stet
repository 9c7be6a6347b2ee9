// The slider that trades money between the popularity vote and the equal shares.
import ./planner { money }

pub view Slider() {
  live in_shares = planner.club.budget - planner.season.pot

  <section class="slider" aria-label="How the budget is divided">
    <p class="side by-vote">
      <span>"Popularity vote"</span>
      <strong>{money(planner.season.pot)}</strong>
      <small>"{100 - planner.percent}%, most ticks first"</small>
    </p>
    <div class="track">
      <input
        type="range"
        min="0"
        max="100"
        step="5"
        aria-label="Budget in equal shares"
        aria-valuetext="{planner.percent}%, {planner.left_out.size} left with nothing"
        value={planner.percent}
        on.input={planner.slide_to(value)}
      />
    </div>
    <p class="side by-shares">
      <span>"Equal shares"</span>
      <strong>{money(@in_shares)}</strong>
      <small>"{planner.percent}%, {money(planner.season.share)} a member"</small>
    </p>
  </section>
}
