import icons { Icon }
import widgets/tooltips
import ./program { Program }
import ./mountain { Mountain }
import ./slider { Slider }

view Page() {
  <div class="page">
    <header class="top">
      <h1><Icon name={icons.mountain_snow}/>"A Season Everyone Hikes"</h1>
    </header>
    <main>
      <Mountain/>
      <Slider/>
      <Program/>
    </main>
    <tooltips.Tooltips/>
  </div>
}
