// One review, with the tools to mark it. It's the same for a card of the sample and a search
// result.
import icons { Icon }
import text_search
import widgets/combobox
import ../drafts
import ../keys { Marking }
import ../rules/draft { Pen }
import ../rules/marks { Mark, Verdict }
import ../rules/names { version_name }
import ../rules/study { Source }
import ../rules/words { words_at }
import ../store
import ./passage { Passage }
import ./tags { Rating, ThemeTag, VerdictIcon }

fn text_of(source: Source) -> Text { store.study.review_at(store.study.place_of(source)).text }

fn finished_mark(source: Source, verdict: Verdict) -> Mark? {
  store.vocabulary.at(source).finished_mark(drafts.of(source), text_of(source), verdict)
}

fn judge(source: Source, verdict: Verdict) {
  store.add_mark(source, finished_mark(source, verdict) else return)
  clear(source)
}

// The button that was pressed is now disabled, so the focus goes back to the words.
fn clear(source: Source) {
  drafts.discard(source)
  Window.focus("passage")
}

pub fn run_shortcut(source: Source, marking: Marking) {
  match marking {
    :feature_pen => drafts.change(source, it => it.pen = :feature)
    :judgment_pen => drafts.change(source, it => it.pen = :judgment)
    :praise => judge(source, :praise)
    :complaint => judge(source, :complaint)
    :clear => clear(source)
  }
}

// Says what a half-made mark still needs.
pub fn next_step(source: Source) -> Text {
  draft = drafts.of(source)
  if draft.feature is none { return "Now highlight the feature, or press Clear." }
  if draft.judgment is none {
    return "Now highlight the words that judge it, or press Clear."
  }

  if finished_mark(source, :praise) is none { return "Give it a topic, or press Clear." }
  "Finish this mark with Praise or Complaint, or press Clear."
}

// The children go under the review's text.
pub view Marker(source: Source, children: view() = view() {}) {
  live review = store.study.review_at(store.study.place_of(source))
  live marks = store.study.marks_from(source)

  <div class="marker">
    <p class="about">
      <Rating stars={@review.stars}/> <span class="badge">{version_name(@review.version)}</span>
    </p>
    <div class="reading">
      <Passage
        text={@review.text}
        marks={@marks}
        draft={drafts.of(source)}
        on.tap={drafts.change(source, draft => draft.tap(value))}
        on.sweep={drafts.change(source, draft => draft.sweep(value))}
      />
      children()
    </div>
    <Tools source={source}/>
    <ul class="marks" aria-label="Marks" tabindex="-1">
      for at, mark in @marks key at {
        words = words_at(@review.text, mark.judgment)
        <li>
          <ThemeTag theme={mark.theme}/>
          <q>{words}</q>
          <button
            class="ghost icon small"
            aria-label="Remove {mark.theme.topic}: {words}"
            on.click={if event.click_count < 2 { store.remove_mark(source, mark) }}
          >
            <Icon name={icons.x}/>
          </button>
        </li>
      }
    </ul>
  </div>
}

view Tools(source: Source) {
  live draft = drafts.of(source)
  live is_ready = finished_mark(source, :praise) is not none
  live offered = store.vocabulary.at(source).topics
    .filter(topic => text_search.contains(topic, @draft.topic else ""))

  <div class="tools">
    for pen in Pen.all {
      words = @draft.words_of(pen, text_of(source))
      <button
        class="plain pen pen-{pen.name}"
        aria-label="{pen.label} pen"
        aria-pressed={@draft.pen == pen}
        on.click={drafts.change(source, it => it.pen = pen)}
      >
        <small>{pen.label}</small>
        <span class.muted={words.is_empty()}>
          "{if words.is_empty() { prompt(pen) } else { words }}"
        </span>
      </button>
    }
    <div class="topic">
      <label for="topic">"Topic"</label>
      <combobox.Combobox
        id="topic"
        placeholder="Such as Crashes"
        text={store.vocabulary.at(source).topic_for(@draft, text_of(source))}
        options={@offered}
        no_options=""
        on.input={drafts.change(source, it => it.topic = copy value)}
        on.pick={drafts.change(source, it => it.topic = copy value)}
      >
        view row(topic) { {topic} }
      </combobox.Combobox>
    </div>
    <div class="verdicts">
      for verdict in [Verdict.praise, Verdict.complaint] {
        <button
          class="verdict {verdict.name}"
          disabled={not @is_ready}
          on.click={judge(source, verdict)}
        >
          <VerdictIcon verdict={verdict}/>{verdict.label}
        </button>
      }
      <button class="ghost" disabled={not @draft.is_begun()} on.click={clear(source)}>
        "Clear"
      </button>
    </div>
  </div>
}

table prompt(pen: Pen) -> Str {
  :feature  => "What it's about"
  :judgment => "Words that judge it"
}
