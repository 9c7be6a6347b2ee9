// The slider that trades money between the popularity vote and the equal shares.
import ./bars
import ./planner
import ./sweep
import ./words { money }

pub view Slider() {
  live for_shares = planner.club.free_budget() - planner.season.pot
  live divided = if planner.season.booked.is_empty() {
    "the budget"
  } else {
    "the rest of the budget"
  }

  // A file can have a setting between two stops, which the browser would round to one of them.
  live step = if planner.percent % sweep.step == 0 { sweep.step } else { 1 }

  <section class="slider" aria-label="How {@divided} is divided">
    <p class="side by-vote">
      <span>"Popularity vote"</span>
      <strong>{money(planner.season.pot)}</strong>
      <small>"{100 - planner.percent}%, most ticks first"</small>
    </p>
    <div class="track">
      <Forecast/>
      <input
        type="range"
        min="0"
        max="100"
        step={@step}
        aria-label="Budget in equal shares"
        aria-valuetext="{planner.percent}%, {planner.left_out.size} left with nothing"
        value={planner.percent}
        on.input={planner.slide_to(value)}
      />
      <small class="key">"Members left with nothing at each setting"</small>
    </div>
    <p class="side by-shares">
      <span>"Equal shares"</span>
      <strong>{money(@for_shares)}</strong>
      <small>"{planner.percent}%, {money(planner.season.share)} a member"</small>
    </p>
  </section>
}

// A bar over each of the slider's stops. The slider itself does this job for the keyboard.
view Forecast() {
  live most = max(1, bars.stops.map(stop => stop.left_out).max() else 0)

  <div class="forecast" class.stale={bars.are_stale}>
    for stop in bars.stops {
      <button
        class="plain"
        class.nobody={stop.left_out == 0}
        tabindex="-1"
        aria-label="{stop.percent}% in shares"
        aria-pressed={stop.percent == planner.percent}
        data-tip="{stop.percent}% in shares leaves {stop.left_out} with nothing"
        on.click={planner.slide_to(stop.percent)}
      >
        "{stop.left_out}"
        <span class="bar" style.height="{2 + 26 * stop.left_out / @most}px"></span>
      </button>
    }
  </div>
}
