// One theme: how common it is, and where it comes from.
import ../rules/figures
import ../rules/findings { Finding }
import ../rules/quotes
import ../rules/versions { shares_by_version }
import ../store
import ./bar_list { Bar, BarList }
import ./mosaic { Mosaic }
import ./quote_list { QuoteList }
import ./rename_dialog { RenameDialog }
import ./tags { ThemeTag }

const quotes_shown = 3

// `on.renamed` is given the topic's new name.
pub view ThemeDetail(finding: Finding, on.renamed: Text) {
  var is_renaming = false
  live versions = shares_by_version(store.study, finding.theme)
    .map(share => Bar { name: share.name, estimate: share.estimate })

  <article class="card detail {finding.theme.verdict.name}" aria-label="Details">
    <header id="detail-title">
      <ThemeTag theme={finding.theme}/>
      <button class="ghost small" on.click={@is_renaming = true}>"Rename or merge"</button>
    </header>
    <Headline finding={finding}/>
    <section>
      <h3>"In each group"</h3>
      <Mosaic tallies={finding.tallies} style.--mosaic-height="10.5rem"/>
      <small class="muted">
        "Larger groups have larger tiles. The colored part is the share of a group's finished cards that have this {finding.theme.verdict.name}."
      </small>
    </section>
    if @versions.size > 1 {
      <section>
        <h3>"Share of each version's reviews"</h3>
        <BarList bars={@versions}/>
      </section>
    }
    <section>
      <h3>"In their words"</h3>
      <QuoteList quotes={quotes.from_sample(store.study, finding.theme, quotes_shown)}/>
    </section>
  </article>
  if @is_renaming {
    <RenameDialog
      topic={finding.theme.topic}
      on.renamed={on.renamed(value)}
      on.close={@is_renaming = false}
    />
  }
}

view Headline(finding: Finding) {
  live overall = finding.overall
  live count = figures.reviews(figures.likely_count(@overall))

  <p class="headline">
    <b>"{if @overall.is_exact() { "Exactly" } else { "About" }} {@count}"</b>
    <span class="muted">
      " out of {@overall.population.with_commas()}"
      if @overall.has_unknown() {
        ", plus any among the {@overall.unknown.with_commas()} unknown"
      }
    </span>
  </p>
}
