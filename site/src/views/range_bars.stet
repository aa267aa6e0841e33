// The bars that draw an estimate or a change as a dot on its range, and the legend that explains
// them. Whatever is owed to unknown groups is striped.
import ../rules/change { Change }
import ../rules/estimate { Estimate, per_review }
import ../rules/figures

// Returns the percentage at which an axis has to end, to fit these ranges.
pub fn axis_end(estimates: [Estimate]) -> Int {
  highest = estimates.map(it => it.rounded_range().1).max() else 0
  max(1, highest.ceil_div(10)) * 10
}

// `truth` is a number of reviews, and is only known for the example.
pub view RangeBar(estimate: Estimate, axis_end: Int, truth: Int? = none) {
  live scale = 100.0 * 100.0 / F64(estimate.population * per_review) / F64(axis_end)
  live known_high = estimate.known_high()

  <div
    class="track"
    style.background-size="{1000.0 / F64(axis_end)}% 100%"
    role="img"
    aria-label="{figures.share(estimate)}, range {figures.range(estimate)}"
  >
    <div
      class="range"
      style.left="{F64(estimate.low) * @scale}%"
      style.width="{F64(@known_high - estimate.low) * @scale}%"
    ></div>
    if estimate.has_unknown() {
      <div
        class="unknown-part"
        style.left="{F64(@known_high) * @scale}%"
        style.width="{F64(estimate.high - @known_high) * @scale}%"
      ></div>
    }
    <div class="likely" style.left="{F64(estimate.likely) * @scale}%"></div>
    if truth is some(count) {
      <div class="truth" style.left="{F64(count * per_review) * @scale}%"></div>
    }
  </div>
}

// This takes the place of a RangeBar where nothing has been read.
pub view UnknownBar() {
  <div class="track"><div class="unknown-part whole"></div></div>
}

// Returns how many points an axis has to reach on each side of zero, to fit these ranges.
pub fn axis_reach(changes: [Change]) -> Int {
  furthest = changes.map(it => it.rounded_range()).map(((low, high)) => max(-low, high)).max()
  max(1, (furthest else 0).ceil_div(10)) * 10
}

// A change is drawn in the same way, around a line at zero.
pub view ChangeBar(change: Change, reach: Int) {
  live per_point = 50.0 / F64(reach)
  live scale = 100.0 * @per_point / F64(change.whole)
  live start = 50.0 + F64(change.rounded_range().0) * @per_point
  live end = 50.0 + F64(change.rounded_range().1) * @per_point
  live known_start = @start + F64(change.unknown_before) * @scale
  live known_end = @end - F64(change.unknown_after) * @scale

  <div
    class="track around-zero"
    role="img"
    aria-label="Change {figures.change_in_points(change)}, range {figures.change_range(change)}"
  >
    if change.has_unknown() {
      <div class="unknown-part" style.left="{@start}%" style.width="{@end - @start}%"></div>
    }
    if not change.is_exact {
      <div
        class="range"
        style.left="{@known_start}%"
        style.width="{@known_end - @known_start}%"
      ></div>
    }
    <div class="zero"></div>
    <div class="likely" style.left="{50.0 + F64(change.likely) * @scale}%"></div>
  </div>
}

pub view Legend(has_unknown: Bool, has_truth: Bool) {
  <ul class="legend complaint">
    <li><span class="likely"></span>"Estimate"</li>
    <li><span class="range"></span>"95% range"</li>
    if has_unknown {
      <li><span class="unknown-part"></span>"Could be added by unknown groups"</li>
    }
    if has_truth { <li><span class="truth"></span>"True share"</li> }
  </ul>
}
