// A short list of named estimates, each with its bar and its figures, on one axis.
import ../rules/estimate { Estimate }
import ../rules/figures
import ./range_bars { RangeBar, UnknownBar, axis_end }
import ./share { Share }

// `estimate` is none if it's unknown.
pub data Bar { key name: Text, estimate: Estimate? }

pub view BarList(bars: [Bar]) {
  live end = axis_end(bars.filter_map(bar => bar.estimate))

  <ul class="bars">
    for bar in bars {
      <li>
        <div class="name">{bar.name}</div>
        if bar.estimate is some(estimate) {
          <RangeBar estimate={estimate} axis_end={@end}/>
          <div class="figure">
            <Share estimate={estimate}/> <small class="muted">" {figures.range(estimate)}"</small>
          </div>
        } else {
          <UnknownBar/>
          <div class="figure muted">"Unknown"</div>
        }
      </li>
    }
  </ul>
}
