// The parts of the picture that never change.

// The land stretches to fill the picture, so that its ledges stay under the camps.
pub view Land() {
  <svg class="land" viewBox="0 0 700 100" preserveAspectRatio="none" aria-hidden="true">
    <path
      class="far"
      d="M0 62 40 53 75 60 130 47 190 56 250 43 300 49 370 29 410 35 470 13 520 25 575 9 620 20 700 5V100H0Z"
    />
    <path
      class="snow"
      d="M448 21 470 13 499 20 485 19 477 23 467 19 459 23ZM555 15 575 9 599 15 587 14 578 18 569 14Z"
    />
    <path class="rock" d="M385 52 400 43 490 42 502 35 590 34 602 27 700 26V100H385Z"/>
    <path
      class="moor"
      d="M185 68Q194 60 204 59L288 58Q296 51 304 51L390 50C470 54 520 68 700 58V100H185Z"
    />
    <path
      class="meadow"
      d="M0 75 88 74Q96 68 104 67L190 66C300 68 340 88 480 82S640 76 700 79V100H0Z"
    />
    <path
      class="trail"
      d="M98 88C130 90 160 94 200 88S260 86 300 80 370 78 400 72 470 68 500 62 570 60 600 54 660 52 700 47"
    />
  </svg>
  for i, (left, bottom, width) in pines key i {
    <svg
      class="pine"
      viewBox="0 0 20 34"
      style.left="{left}%"
      style.bottom="{bottom}%"
      style.width="{width}%"
      aria-hidden="true"
    >
      <path d="M10 0 16 12H13L18 21H15L20 30H11.5V34H8.5V30H0L5 21H2L7 12H4Z"/>
    </svg>
  }
  <svg class="bus-stop" viewBox="0 0 24 64" aria-hidden="true">
    <path class="pole" d="M12 20V64"/>
    <circle cx="12" cy="12" r="11.5"/>
    <path class="bus" d="M7 7H17V16H7ZM7 12H17M9 16V18M15 16V18"/>
  </svg>
}

// Each has a left, a bottom and a width, in percent.
const pines = [
  (58.0, 9.0, 1.8), (60.2, 4.0, 2.3), (75.0, 15.0, 1.7), (84.0, 12.0, 2.2), (86.5, 5.0, 2.8),
  (92.0, 17.0, 1.9), (94.5, 7.0, 2.6), (42.0, 3.0, 1.9),
]

// A walker with a pack, whose jacket takes the color of the text.
pub view Figure() {
  <svg class="figure" viewBox="0 0 20 34" aria-hidden="true">
    <path class="legs" d="M8.5 22 6.5 32.5M11.5 22 13.5 32.5"/>
    <rect class="pack" x="1" y="10" width="7" height="10.5" rx="2.5"/>
    <rect class="jacket" x="5.5" y="9.5" width="9.5" height="14.5" rx="4"/>
    <circle class="head" cx="10.5" cy="5.5" r="4"/>
    <path class="jacket" d="M6.3 4.8A4.2 4.2 0 0 1 14.6 3.8L17 4.8Z"/>
    <path class="stick" d="M14 16.5 17.5 17 18.5 33"/>
  </svg>
}
