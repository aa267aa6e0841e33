// Quotes with their highlights, and where each came from.
import ../rules/names { version_name }
import ../rules/quotes { Quote }
import ./tags { Rating }

pub view QuoteList(quotes: [Quote]) {
  <div class="quotes">
    for at, quote in quotes key at {
      <figure class={quote.mark.theme.verdict.name}>
        <blockquote dir="auto">
          if quote.has_before { "… " }
          for position, piece in quote.pieces key position {
            <span
              class.named={piece.span.overlaps(quote.mark.feature)}
              class.judged={piece.span.overlaps(quote.mark.judgment)}
            >
              {piece.text}
            </span>
          }
          if quote.has_after { " …" }
        </blockquote>
        <figcaption>
          <Rating stars={quote.stars}/>
          " {version_name(quote.version)} "
          if quote.origin == :search { <span class="badge">"Found by search"</span> }
        </figcaption>
      </figure>
    }
  </div>
}
