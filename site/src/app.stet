import icons { Icon }
import widgets/tooltips
import ./mountain { Mountain }
import ./slider { Slider }

view Page() {
  <div class="page">
    <header class="top">
      <h1><Icon name={icons.mountain_snow}/>"A Season Everyone Hikes"</h1>
    </header>
    <main>
      <Mountain/>
      <Slider/>
    </main>
    <tooltips.Tooltips/>
  </div>
}
