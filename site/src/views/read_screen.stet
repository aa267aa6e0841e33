// The desk where the sample is read, a card at a time.
import icons { Icon }
import widgets/menus
import widgets/shortcuts
import ../drafts
import ../keys
import ../rules/coverage { unknown_groups }
import ../rules/figures
import ../rules/offers { offer_for }
import ../screens
import ../store
import ./bar_list { Bar, BarList }
import ./marker { Marker, next_step, run_shortcut }
import ./mosaic { Mosaic }
import ./tags { ThemeTag }

const extra_cards = 20
const complaints_shown = 5

// This is set while the reader is looking back at a card that she has finished.
var revisited: Size? = none

live read_count = store.study.sample.read_count
live dealt_count = store.study.sample.cards.size

// This is one past the last card once they've all been read.
live card = min(@revisited else @read_count, @read_count)
live is_half_marked = drafts.of(:dealt(@card)).is_begun()
live offer = if @card < @dealt_count { offer_for(store.study, @card) } else { [] }

task leave_old_study {
  restart on store.edition

  @revisited = none
}

fn go_back() {
  if @card > 0 and not @is_half_marked { @revisited = @card - 1 }
}

fn go_on() {
  if @is_half_marked { return }
  if @card == @read_count {
    store.finish(@card)
  } else if @card + 1 < @read_count {
    @revisited = @card + 1
    return
  }

  @revisited = none
}

fn mark_the_same_way() {
  if not @offer.is_empty() and not @is_half_marked { store.take_offer(@card) }
}

pub fn press(key: KeyEvent) {
  chosen = keys.action_of(key, keys.reading) else return
  match chosen {
    :marking(marking) => if @card < @dealt_count { run_shortcut(:dealt(@card), marking) }
    :same_way => mark_the_same_way()
    :next => go_on()
    :back => go_back()
  }
}

pub view ReadScreen() {
  <div class="desk">
    <div class="screen">
      <header>
        <h1>
          if @card < @dealt_count { "Review {@card + 1} of {@dealt_count}" } else { "Sample read" }
        </h1>
        <progress
          aria-label="Reviews read"
          value={@read_count}
          max={max(1, @dealt_count)}
        ></progress>
        <menus.Popover class="ghost small wide-only" popup_label="Keyboard shortcuts">
          view label() { <Icon name={icons.keyboard}/>"Keys" }
          <shortcuts.Sheet commands={keys.reading}/>
        </menus.Popover>
      </header>
      <section class="card current" class.has-more={@card + 1 < @dealt_count}>
        if @card < @dealt_count {
          <Marker key={@card} source={:dealt(@card)}>
            if not @offer.is_empty() { <Offer/> }
          </Marker>
        } else {
          <Finished/>
        }
      </section>
      <Moves/>
    </div>
    <aside class="screen">
      <section class="card stack">
        <h2>"{@read_count.with_commas()} of {figures.reviews(store.study.size())} read"</h2>
        <Mosaic style.--mosaic-height="9rem"/>
        if not unknown_groups(store.study).is_empty() {
          <small class="muted">
            "A striped group is unknown until you read one of its reviews."
          </small>
        }
      </section>
      <TopComplaints/>
    </aside>
  </div>
}

view Offer() {
  <div class="offer">
    <small class="muted">"You marked this text before:"</small>
    for at, mark in @offer key at { <ThemeTag theme={mark.theme}/> }
    // A double click elsewhere may end here, once its first click has changed the card.
    <button
      disabled={@is_half_marked}
      on.click={
        if event.click_count >= 2 { return }
        mark_the_same_way()
        Window.focus("passage")
      }
    >
      <Icon name={icons.copy_check}/>"Mark it the same way"
    </button>
  </div>
}

view Moves() {
  live is_blank = @card == @read_count
    and @card < @dealt_count
    and store.study.marks_from(:dealt(@card)).is_empty()

  <footer>
    <button disabled={@card == 0 or @is_half_marked} on.click={go_back()}>
      <Icon name={icons.arrow_left}/>"Back"
    </button>
    if @card < @dealt_count {
      <small class="muted" role="status">
        if @is_half_marked {
          "{next_step(:dealt(@card))}"
        } else if @card < @read_count {
          "This one is counted, so changes count at once. "
          <button class="link" on.click={@revisited = none}>"Return to my place"</button>
        } else {
          "Click or drag over the feature, then the words that judge it."
        }
      </small>
      // A double click, or Enter held down, would count a review that nobody had seen.
      <button
        class="primary"
        disabled={@is_half_marked}
        on.click={if event.click_count < 2 { go_on() }}
        on.keydown={if event.repeat and event.key == "Enter" { event.prevent_default() }}
      >
        if @is_blank { "Nothing to mark" } else { "Next" }
        <Icon name={icons.arrow_right}/>
      </button>
    }
  </footer>
}

view Finished() {
  live more = min(extra_cards, store.study.size() - @dealt_count)

  <div class="finished">
    <Icon name={icons.circle_check_big}/>
    if @more > 0 {
      <h2>"You've read all that was dealt"</h2>
      <p class="muted">
        "Reading more narrows the ranges. Four times as many roughly halves them."
      </p>
    } else {
      <h2>"You've read every review"</h2>
      <p class="muted">"So the shares are exact counts, and not estimates."</p>
    }
    <div class="row">
      <button class="primary" on.click={screens.show(:estimates)}>"See the estimates"</button>
      if @more > 0 {
        <button on.click={store.deal(extra_cards)}>"Deal {@more} more"</button>
      }
    </div>
  </div>
}

view TopComplaints() {
  live complaints = store.findings.filter(it => it.theme.verdict == :complaint)
  live top = @complaints[..min(complaints_shown, @complaints.size)]

  <section class="card stack complaint">
    <h2>"Top complaints so far"</h2>
    if @top.is_empty() {
      <p class="muted">"They'll appear here as you finish reviews."</p>
    } else {
      <BarList bars={@top.map(it => Bar { name: it.theme.topic, estimate: it.overall })}/>
    }
  </section>
}
