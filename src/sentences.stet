// Divides a chapter's text into sentences, and finds the page on which each begins.
import calls
import unicode
import ../share/typography
import ./book { Page }

const max_text_chars = 100_000
const max_sentence_chars = 2_000
const excerpt_chars = 40

// `words` has single spaces, and no markers.
pub data Sentence { page: Page, words: Text }

// Refuses a text that breaks the rules, and says where.
pub fn of(text: Str) -> List<Sentence> {
  check_length(text)
  composed = unicode.nfc(text.replace("\r\n", "\n"))
  var rest: Str = composed, reader = Reader {}
  loop {
    here = rest
    c = rest.next_char() else break
    if c == '[' and marker(rest) is some((digits, after)) {
      reader.turn_page(digits, here)
      rest = after
    } else if c is '\n' | '\r' | '\u{2028}' | '\u{2029}' {
      reader.break_row()
    } else if c.is_space() {
      reader.add_space()
    } else {
      reader.add(c, here)
    }
  }

  if reader.page is none { fail refusal(needs_marker) }
  for sentence in reader.sentences { check_sentence(sentence) }
  reader.sentences
}

// What has come since the last character of the words.
type Gap = nothing | space | blank_line

type Reader {
  sentences: List<Sentence> = [],
  page: Page? = none,
  gap: Gap = :blank_line,
  is_row_blank: Bool = true,
  is_after_stop: Bool = false,
}

// Takes what follows a "[". Gives the marker's number, and what follows its "]".
fn marker(text: Str) -> (Str, Str)? {
  inside = try (text.strip_prefix("p.") else text.strip_prefix("P."))
  (digits, rest) = unicode.split_prefix_where(without_gap(inside), c => c is '0'..='9')
  if digits.is_empty() { return none }
  (digits, try without_gap(rest).strip_prefix("]"))
}

fn page_number(digits: Str) -> Page? { Page.of(try digits.to_int()) }

fn without_gap(text: Str) -> Str {
  unicode.split_prefix_where(text, c => c.is_space() or typography.is_invisible(c)).1
}

fn Reader.turn_page(edit self, digits: Str, here: Str) {
  page = page_number(digits) else fail refusal("Pages go from 1 to 9999. See “{excerpt(here)}”")
  if @page is some(last) and page <= last {
    fail refusal("Pages have to rise, but page {page} follows page {last}. See “{excerpt(here)}”")
  }

  @page = page
  @is_row_blank = false
}

fn Reader.add_space(edit self) {
  if @gap is :nothing { @gap = :space }
}

fn Reader.break_row(edit self) {
  if @is_row_blank { @gap = :blank_line } else { @add_space() }
  @is_row_blank = true
}

fn Reader.add(edit self, c: Char, here: Str) {
  is_invisible = typography.is_invisible(c)
  if is_invisible and @gap is not :nothing { return }

  page = @page else fail refusal("{needs_marker} It now begins “{excerpt(here)}”")
  if @gap is :blank_line or (@gap is :space and @is_after_stop and not unicode.is_lower(c)) {
    @sentences.push(Sentence { page, words: "{c}" })
    @is_after_stop = false
  } else {
    edit words = @sentences[@sentences.size - 1].words
    if @gap is :space {
      words.push(' ')
      @is_after_stop = false
    }

    words.push_char(c)
  }

  @is_after_stop = c is '.' | '?' | '!' or (@is_after_stop and (is_invisible or is_closer(c)))
  @gap = :nothing
  @is_row_blank = false
}

// Straight after a full stop, a quote closes whichever way it curls, as “ does in German.
fn is_closer(c: Char) -> Bool {
  typography.plain_char(c) is '"' | '\''
    or unicode.category(c) is :close_punctuation | :initial_punctuation | :final_punctuation
}

// ## Refusals

const needs_marker = "The text has to begin with a page marker, such as [p. 93]."

fn check_length(text: Str) {
  past_limit = text[text.first_chars(max_text_chars).size..]
  if past_limit.is_empty() { return }
  fail refusal(
    "The text has {text.char_count().with_commas()} characters, and can have {max_text_chars.with_commas()}. It goes over at “{excerpt(past_limit)}”"
  )
}

fn check_sentence(sentence: Sentence) {
  chars = sentence.words.char_count()
  if chars <= max_sentence_chars { return }
  fail refusal(
    "A sentence on page {sentence.page} has {chars.with_commas()} characters, and can have {max_sentence_chars.with_commas()}. It begins “{excerpt(sentence.words)}”"
  )
}

fn refusal(message: Str) -> calls.CallError { calls.invalid(message, field: "text") }

// Gives enough of the start of this to search for it.
fn excerpt(text: Str) -> Text {
  start = text.first_chars(excerpt_chars)
  "{typography.single_spaced(start)}{if start.size < text.size { "…" } else { "" }}"
}
