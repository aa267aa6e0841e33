// The groups, with the weight of each and how much of it has been read.
import extra/data_table { column }
import ../rules/coverage { Coverage, coverage }
import ../rules/figures
import ../store
import ./mosaic { Mosaic }

const extra_cards = 5

const columns = [
  column("name", "Group"),
  column("size", "Reviews"),
  column("weight", "Weight", numeric: true, cell_class: "wide-only", has_data: false),
  column("dealt", "Dealt", cell_class: "wide-only"),
  column("read", "Read"),
  column("voice", "Each stands for", numeric: true, has_data: false),
  data_table.actions_column("Deal more", width: 110),
]

pub view GroupsScreen() {
  live rows = coverage(store.study)
  live table = data_table.table(@rows, row => "{row.group}", columns, is_paged: false)

  <div class="screen">
    <hgroup>
      <h1>"{figures.reviews(store.study.size())} in {@rows.size.with_noun("group", "groups")}"</h1>
      <p>
        "Each group counts by its true size, however much of it you read. Each dot is a card that was dealt, and a striped group is unknown."
      </p>
    </hgroup>
    <section class="card"><Mosaic/></section>
    <section class="card">
      <data_table.Table table={@table} label="Groups">
        view cell(row, field) { <Cell row={row} field={field}/> }
      </data_table.Table>
    </section>
  </div>
}

view Cell(row: Coverage, field: Str) {
  match field {
    "name" => "{row.name}"
    "size" => "{row.size.with_commas()}"
    "weight" => "{figures.percent(row.size, max(row.size, store.study.size()))}"
    "dealt" => "{row.dealt.with_commas()}"
    "read" => "{row.read.with_commas()}"
    "voice" if row.read == 0 => <span class="badge warning">"Unknown"</span>
    "voice" => "{(F64(row.size) / F64(row.read)).to_fixed(1)}"
    else => <DealButton row={row}/>
  }
}

view DealButton(row: Coverage) {
  live count = min(extra_cards, row.size - row.dealt)

  if @count > 0 {
    <button
      class="small"
      aria-label="Deal {@count} more from {row.name}"
      on.click={store.deal_from(row.group, extra_cards)}
    >
      "Deal {@count} more"
    </button>
  } else {
    <small class="muted">"All dealt"</small>
  }
}
