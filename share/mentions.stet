// Where a line mentions a name. The server accepts a line by this, and the page puts it in bold.
import text_search { Span }
import unicode
import ./typography

// Gives each place that has the name, whatever its capitals, accents and typesetting, with no
// letter or digit directly before or after it.
pub fn find(text: Str, name: Str) -> List<Span> { find_where(text, name, _ => true) }

fn find_where(text: Str, name: Str, counts: fn(Str) -> Bool) -> List<Span> {
  ((line, origins), (wanted, _)) = (retyped(text), retyped(name))
  var spans = List<Span>(), from = 0
  while text_search.find_all(line[from..], wanted).first() is some(found) {
    (start, end) = (from + found.start, from + found.end)
    stands_alone = unicode.split_suffix_where(line[..start], unicode.is_word_char).1.is_empty()
      and unicode.split_prefix_where(line[end..], unicode.is_word_char).0.is_empty()
    is_mention = stands_alone and counts(line[start..end])
    if is_mention {
      spans.push(Span { start: origins[start], end: origins[end] })
    }

    // A mention may begin inside a match that isn't one, as "Bee Bee" does in "Frisbee Bee Bee".
    from = if is_mention { end } else { start + unicode.first_graphemes(line[start..], 1).size }
  }

  spans
}

// Gives the text in plain characters, and where in `text` each of their bytes, and their end, is.
fn retyped(text: Str) -> (Text, List<Size>) {
  var typed = "", origins = List<Size>()
  for (at, c) in unicode.char_indices(text) {
    typography.add_plain(edit typed, c)
    origins.grow_by(typed.size - origins.size, at)
  }

  origins.push(text.size)
  (typed, origins)
}

// ## In a chapter's text

// Words from a chapter's text, with single spaces, ready to be searched for hundreds of names.
// `folded` has them without capitals or accents, and `starts` says where each begins in the two.
pub type Prose { words: Str, folded: Text, starts: List<WordStart> }

data WordStart { in_words: Size, in_folded: Size }

pub fn Prose.new(words: Str) -> Prose {
  var folded = "", starts = List<WordStart>(), at = 0
  for word in words.split(' ') {
    starts.push(WordStart { in_words: at, in_folded: folded.size })
    folded.add(fold(word))
    folded.push(' ')
    at += word.size + 1
  }

  starts.push(WordStart { in_words: at, in_folded: folded.size })
  Prose { words, folded, starts }
}

// Gives the places that `find` would, but for those wholly in small letters if the name has a
// capital. It only looks closely at the words that have the name's letters in them.
pub fn Prose.find(self, name: Str) -> List<Span> {
  typed = typography.plain(name)
  (wanted, is_proper) = (fold(typed), has_capital(typed))
  var spans = List<Span>(), from = 0
  while not wanted.is_empty() and @folded[from..].find_bytes(wanted) is some(offset) {
    (first, last) = (@word_at(from + offset), @word_at(from + offset + wanted.size))
    if last == @starts.size - 1 { break }  // Its last space is the one after all the words.

    (start, end) = (@starts[first].in_words, @starts[last + 1].in_words - 1)
    for near in find_where(@words[start..end], typed, it => has_capital(it) or not is_proper) {
      span = Span { start: start + near.start, end: start + near.end }
      if spans.last() is some(previous) and span.start < previous.end { continue }
      spans.push(span)
    }

    from = @starts[first + 1].in_folded
  }

  spans
}

// A word includes the space after it.
fn Prose.word_at(self, in_folded: Int) -> Int {
  @starts.partition_point(start => start.in_folded <= in_folded) - 1
}

fn fold(text: Str) -> Text { text_search.fold(retyped(text).0) }
fn has_capital(text: Str) -> Bool { text.chars.any(c => unicode.lower_char(c) != c) }

expect find("Frisbee Bee Bee", "Bee Bee") == [Span { start: 8, end: 15 }]
expect find("Ure Ure", "Ure") == [Span { start: 0, end: 3 }, Span { start: 4, end: 7 }]
expect find("’U\u{200b}reʼs", "Ure") == [Span { start: 3, end: 9 }]
expect find("s\u{ad}ure Ure\u{ad}bank", "Ure").is_empty()
expect find("Ure", "").is_empty()

// The page cuts a line at these places, so they have to be in order and between characters.
test "any text can be cut at its mentions" (before: Text, name: Text, after: Text) {
  text = "{before}{name} {name}{after}"
  var from = 0
  for span in find(text, name) {
    expect from <= span.start and not text[span.start..span.end].is_empty()
    from = span.end
  }
}

expect Prose("I hope for Hope, or HOPE").find("Hope").map(span => span.start) == [11, 20]
expect Prose("the mill, The Mill").find("the mill").map(span => span.start) == [0, 10]
expect Prose("bee bee Bee").find("Bee Bee") == [Span { start: 4, end: 11 }]
expect Prose("Bee \u{306} Bee").find("Bee \u{306}") == [Span { start: 0, end: 6 }]
expect Prose("").find("Ure").is_empty() and Prose("Ure").find("").is_empty()

// These overlap, touch, and change their size or vanish when they're folded.
const pieces = "Bee|bee|BÉE|Be\u{ad}e|e\u{301}| | | | |-|’|'|.|ß|SS|ﬆ|st|İ|й|\u{306}|Σ|ς|山"

fn joined(picks: [u8]) -> Text {
  choices = pieces.split('|').list()
  typography.single_spaced(picks.map(pick => choices[pick % choices.size]).join(""))
}

test "searching prose finds what a search of every letter would" (picks: [u8; 40]) {
  words = joined(picks)
  prose = Prose(words)
  for choice in 0..37 * 4 {
    (from, size) = (choice / 4, 1 + choice % 4)
    name = typography.plain(joined(picks[from..from + size]))
    is_proper = name.chars.any(unicode.is_upper)
    expect prose.find(name)
      == find_where(words, name, it => it.chars.any(unicode.is_upper) or not is_proper)
  }
}
