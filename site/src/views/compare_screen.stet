// What changed between the versions before a patch and those after it.
import icons { Icon }
import ../rules/comparison { Comparison, Lineup, caution, comparison_of, no_rows }
import ../rules/marks { Theme, Verdict }
import ../rules/sides { Side }
import ../rules/versions { by_version }
import ../screens
import ../store
import ./change_table { ChangeTable }
import ./range_bars { Legend }
import ./side_chooser { SideChooser }
import ./side_quotes { SideQuotes }

const extra_cards = 20

pub view CompareScreen() {
  live versions = by_version(store.study.groups)
  live compared = comparison_of(store.study)

  <div class="screen">
    <hgroup>
      <h1>"Before and after"</h1>
      <p>{caution}</p>
    </hgroup>
    if store.study.grouping == :stars_only {
      <Advice title="Comparing needs groups by version">
        "These reviews are grouped by stars alone. To compare versions, start over and group them by version and stars."
      </Advice>
    } else if @versions.size < 2 {
      <Advice title="There's only one version">
        "Comparing needs two. Once another version has reviews, put them in with Add reviews."
      </Advice>
    } else {
      <div class="setup">
        <SideChooser versions={@versions}/>
        if @compared is some(compared) {
          <section class="card lineups">
            for side in Side.all {
              <LineupSummary side={side} lineup={compared.lineup(side)}/>
            }
            <DealMore left={compared.left_to_deal()}/>
          </section>
        } else {
          <Advice title="Choose the versions to compare">
            "Put at least one version in Before, and one in After."
          </Advice>
        }
      </div>
      if @compared is some(compared) { <Changes compared={compared}/> }
    }
  </div>
}

view Advice(title: Str, children: view()) {
  <div class="card empty">
    <Icon name={icons.git_compare}/>
    <h2>{title}</h2>
    <p>children()</p>
  </div>
}

view LineupSummary(side: Side, lineup: Lineup) {
  <div class="lineup">
    <h2>"{side.label}: {lineup.name()}"</h2>
    <p>{lineup.progress()}</p>
    if lineup.caveat() is some(caveat) { <p class="caveat">{caveat}</p> }
  </div>
}

view DealMore(left: Int) {
  live waiting = store.study.sample.cards.size - store.study.sample.read_count

  <footer>
    if left > 0 {
      <button class="primary" on.click={store.deal_for_comparison(extra_cards)}>
        "Deal {min(extra_cards, left)} more for this comparison"
      </button>
    } else {
      <span class="muted">"Both sides are all dealt."</span>
    }
    <span class="muted" role="status">
      if @waiting > 0 {
        "{@waiting.with_noun("card is", "cards are")} waiting. "
        <button class="link" on.click={screens.show(:reading)}>"Keep reading"</button>
      }
    </span>
  </footer>
}

view Changes(compared: Comparison) {
  var quoted: Theme? = none

  if compared.caveat() is some(caveat) { <p class="caveat">{caveat}</p> }
  if compared.rows.is_empty() {
    <Advice title="Nothing to compare yet">{no_rows}</Advice>
  } else {
    for verdict in Verdict.all {
      <section class="card changes {verdict.name}">
        <header>
          <h2>{verdict.plural}</h2><small class="muted">"Choose a row for quotes"</small>
        </header>
        <ChangeTable compared={compared} verdict={verdict}>
          view topic(theme) {
            <button class="plain row-link" on.click={@quoted = theme}>{theme.topic}</button>
          }
        </ChangeTable>
      </section>
    }
    <Legend has_unknown={compared.caveat() is not none} has_truth={false}/>
  }
  if @quoted is some(theme) {
    <SideQuotes compared={compared} theme={theme} on.close={@quoted = none}/>
  }
}
