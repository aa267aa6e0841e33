// What each side's own sample says about one theme.
import widgets/dialog
import ../rules/comparison { Comparison }
import ../rules/marks { Theme }
import ../rules/quotes
import ../rules/sides { Side }
import ../store
import ./quote_list { QuoteList }
import ./tags { ThemeTag }

const quotes_shown = 2

pub view SideQuotes(compared: Comparison, theme: Theme, on.close) {
  <dialog.Dialog aria-label="Quotes about {theme.topic}" on.close={on.close()}>
    <header>
      <ThemeTag theme={theme}/>
      <button class="small" on.click={on.close()}>"Close"</button>
    </header>
    for side in Side.all {
      lineup = compared.lineup(side)
      found = quotes.from_groups(store.study, lineup.groups, theme, quotes_shown)
      <section class="quotes-{side.name}">
        <h3>"{side.label}: {lineup.name()}"</h3>
        if lineup.read == 0 {
          <p class="muted">"Nothing has been read on this side."</p>
        } else if found.is_empty() {
          <p class="muted">"None of this side's finished cards has it."</p>
        } else {
          <QuoteList quotes={found}/>
        }
      </section>
    }
  </dialog.Dialog>
}
