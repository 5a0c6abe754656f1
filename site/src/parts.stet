// Small pieces that several screens draw.
import text_search

// A line from the book, with the place's name marked in it.
pub view Quotation(text: Str, name: Str) {
  live spans = text_search.find_all(text, name)

  <p class="quotation">
    for i, span in @spans key i {
      from = if i == 0 { 0 } else { @spans[i - 1].end }
      {text[from..span.start]}
      <b>{text[span.start..span.end]}</b>
    }
    {text[(@spans.last()?.end else 0)..]}
  </p>
}
