// A review's text, whose words can be highlighted by dragging, clicking or the keyboard.
import browser
import ../rules/draft { Draft, Pen }
import ../rules/marks { Mark, Span }
import ../rules/words { Piece, pieces_of }

// The positions of the pieces where a drag began and where it has got to.
data Drag { from: Size, to: Size }

pub view Passage(text: Str, marks: [Mark], draft: Draft, on.tap: Span, on.sweep: Span) {
  live pieces = pieces_of(text)
  var drag: Drag? = none

  // Only one word is a stop for the Tab key, and the arrows move among the rest.
  var focused: Size? = none
  live tab_stop = @focused else @pieces.find_where(piece => piece.is_word) else 0

  live swept = @drag.map(it => @pieces[it.from].span.joined(@pieces[it.to].span))
  live shown = if @swept is some(span) { draft.previewing(span) } else { draft }

  // A drag may end anywhere, even outside the window. One that stays on its word is left to be a
  // click.
  fn end_drag() {
    if @drag is some(it) and it.from != it.to and @swept is some(span) { on.sweep(span) }
    @drag = none
  }

  fn listen() {
    window.on_pointerup(_ => end_drag())
    window.on_pointercancel(_ => @drag = none)
    window.on_blur(_ => @drag = none)
  }

  fn step(from: Size, is_forward: Bool) {
    to = if is_forward {
      @pieces[from + 1..].find_where(piece => piece.is_word).map(after => from + 1 + after)
    } else {
      @pieces[..from].find_last_where(piece => piece.is_word)
    }

    Window.focus("word-{to else return}")
  }

  <p
    class="passage pen-{draft.pen.name}"
    id="passage"
    tabindex="-1"
    dir="auto"
    role="group"
    aria-label="Review"
    on.mount={listen()}
  >
    for at, piece in @pieces key at {
      ink = ink_on(piece, marks, @shown)
      if piece.is_word {
        <span
          id="word-{at}"
          class="word ink-{ink.name}"
          class.named={is_named(piece, marks, @shown)}
          role="button"
          tabindex={if at == @tab_stop { 0 } else { -1 }}
          aria-pressed={ink == :draft_feature or ink == :draft_judgment}
          on.focus={@focused = at}
          on.pointerdown={
            if event.button == 0 and not event.touch { @drag = Drag { from: at, to: at } }
          }
          on.pointerenter={if edit @drag is some(it) { it.to = at }}
          on.click={on.tap(piece.span)}
          on.keydown.enter.prevent={on.tap(piece.span)}
          on.keydown.space.prevent={on.tap(piece.span)}
          on.keydown.right.prevent={step(at, true)}
          on.keydown.left.prevent={step(at, false)}
        >
          {piece.text}
        </span>
      } else {
        <span class="ink-{ink.name}" class.named={is_named(piece, marks, @shown)}>
          {piece.text}
        </span>
      }
    }
  </p>
}

type Ink = plain | feature | praise | complaint | draft_feature | draft_judgment

fn ink_on(piece: Piece, marks: [Mark], draft: Draft) -> Ink {
  if is_under(piece, draft, :judgment) { return :draft_judgment }
  if is_under(piece, draft, :feature) { return :draft_feature }
  if marks.last_where(mark => mark.judgment.overlaps(piece.span)) is some(mark) {
    return if mark.theme.verdict == :praise { :praise } else { :complaint }
  }

  if is_named(piece, marks, draft) { :feature } else { :plain }
}

// A feature is also underlined, so that it still shows where a judgment's color covers it.
fn is_named(piece: Piece, marks: [Mark], draft: Draft) -> Bool {
  is_under(piece, draft, :feature) or marks.any(mark => mark.feature.overlaps(piece.span))
}

fn is_under(piece: Piece, draft: Draft, pen: Pen) -> Bool {
  draft.span_of(pen)?.overlaps(piece.span) else false
}
