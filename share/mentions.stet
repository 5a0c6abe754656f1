// Where a line mentions a name. The server accepts a line by this, and the page puts it in bold.
import text_search { Span }
import unicode
import ./typography

// Gives each place that has the name, whatever its capitals, accents and typesetting, with no
// letter or digit directly before or after it.
pub fn find(text: Str, name: Str) -> List<Span> {
  ((line, origins), (wanted, _)) = (retyped(text), retyped(name))
  var spans = List<Span>(), from = 0
  while text_search.find_all(line[from..], wanted).first() is some(found) {
    (start, end) = (from + found.start, from + found.end)
    stands_alone = unicode.split_suffix_where(line[..start], unicode.is_word_char).1.is_empty()
      and unicode.split_prefix_where(line[end..], unicode.is_word_char).0.is_empty()
    if stands_alone {
      spans.push(Span { start: origins[start], end: origins[end] })
    }

    // A mention may begin inside a match that isn't one, as "Bee Bee" does in "Frisbee Bee Bee".
    from = if stands_alone { end } else { start + unicode.first_graphemes(line[start..], 1).size }
  }

  spans
}

// Gives the text in plain characters, and where in `text` each of their bytes, and their end, is.
fn retyped(text: Str) -> (Text, List<Size>) {
  var typed = "", origins = List<Size>()
  for (at, c) in unicode.char_indices(text) {
    typed.push_char(typography.plain_char(c) else continue)
    origins.grow_by(typed.size - origins.size, at)
  }

  origins.push(text.size)
  (typed, origins)
}

expect find("Frisbee Bee Bee", "Bee Bee") == [Span { start: 8, end: 15 }]
expect find("Ure Ure", "Ure") == [Span { start: 0, end: 3 }, Span { start: 4, end: 7 }]
expect find("’U\u{200b}reʼs", "Ure") == [Span { start: 3, end: 9 }]
expect find("s\u{ad}ure Ure\u{ad}bank", "Ure").is_empty()
expect find("Ure", "").is_empty()

// The page cuts a line at these places, so they have to be in order and between characters.
test "any text can be cut at its mentions" (before: Text, name: Text, after: Text) {
  text = "{before}{name} {name}{after}"
  var from = 0
  for span in find(text, name) {
    expect from <= span.start and not text[span.start..span.end].is_empty()
    from = span.end
  }
}
