// One colored stretch of a `.gauge`, the bar that shows how a sum of money is divided.

// A gauge of nothing stays empty.
pub view Fill(part: Int, whole: Int, ...span) {
  <span style.width="{100.0 * F64(part) / F64(max(whole, 1))}%" ...></span>
}
