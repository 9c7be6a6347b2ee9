import icons { Icon }
import ./planner
import ./slider { Slider }
import ./words

view Page() {
  <div class="page">
    <header class="top">
      <h1><Icon name={icons.mountain_snow}/>"A Season Everyone Hikes"</h1>
    </header>
    <main>
      <h2 class="headline">{words.headline(planner.left_out.size, planner.club.members.size)}</h2>
      <Slider/>
    </main>
  </div>
}
