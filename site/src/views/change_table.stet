// A comparison's rows for one verdict.
import extra/data_table { column }
import ../rules/comparison { Comparison, Row }
import ../rules/estimate { Estimate }
import ../rules/figures
import ../rules/marks { Theme, Verdict }
import ./range_bars { ChangeBar, axis_reach }
import ./share { Share }

// `topic` draws the first cell of a row.
pub view ChangeTable(compared: Comparison, verdict: Verdict, topic: view(Theme)) {
  live rows = compared.rows_of(verdict)

  // Complaints and praise share one axis. They come in their own order, so no column sorts them.
  live reach = axis_reach(compared.rows.filter_map(row => row.change))
  live columns = [
    column("topic", "Topic", width: 140, cell_class: "wrap", has_data: false),
    column("was", "Before", width: 84, has_data: false),
    column("now", "After", width: 84, has_data: false),
    column("points", "Change", width: 72, has_data: false),
    column("range", "95% range, in points", has_data: false),
    column("outcome", "Result", width: 116, cell_class: "card-top", has_data: false),
  ]
  live table = data_table.table(@rows, row => row.theme.topic, @columns, is_paged: false)

  <data_table.Table
    table={@table}
    label="{verdict.plural}, before and after"
    empty="None on either side so far."
  >
    view cell(row, field) {
      match field {
        "topic" => topic(row.theme)
        "was" => <SideShare estimate={row.before}/>
        "now" => <SideShare estimate={row.after}/>
        "points" => <b>{row.change.map(it => figures.change_in_points(it)) else ""}</b>
        "range" => if row.change is some(change) {
          <div class="change-range">
            {figures.change_range(change)}
            <ChangeBar change={change} reach={@reach}/>
          </div>
        }
        else => <OutcomeBadge row={row}/>
      }
    }
  </data_table.Table>
}

view SideShare(estimate: Estimate?) {
  if estimate is some(known) {
    <span class="side-share">
      <Share estimate={known}/> <small class="muted">" {figures.range(known)}"</small>
    </span>
  } else {
    <span class="muted">"Unknown"</span>
  }
}

// More of a complaint is bad news, and more praise is good.
view OutcomeBadge(row: Row) {
  live outcome = row.outcome()
  live has_moved = @outcome is :more_common | :less_common
  live is_welcome = (@outcome == :more_common) == (row.theme.verdict == :praise)

  <span
    class="badge"
    class.success={@has_moved and @is_welcome}
    class.danger={@has_moved and not @is_welcome}
  >
    {@outcome.label}
  </span>
}
