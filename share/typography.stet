// Manuscripts and phones set the same words in different characters.
import unicode

// Gives text as a plain keyboard would type it, for comparing. It has single spaces, straight
// quotes and hyphens, no ligatures, and nothing that can't be seen.
pub fn plain(text: Str) -> Text {
  var typed = ""
  for c in text.chars { add_plain(edit typed, c) }
  unicode.nfc(single_spaced(typed))
}

pub fn add_plain(edit typed: Text, c: Char) {
  match c {
    'ﬀ' => typed.add("ff")
    'ﬁ' => typed.add("fi")
    'ﬂ' => typed.add("fl")
    'ﬃ' => typed.add("ffi")
    'ﬄ' => typed.add("ffl")
    'ﬅ' | 'ﬆ' => typed.add("st")
    else => if plain_char(c) is some(key) { typed.push_char(key) }
  }
}

// Returns none for a character that can't be seen. Besides the curly quotes and the dashes, this
// has the okina, the primes, the minus sign and the full-width forms.
pub fn plain_char(c: Char) -> Char? {
  match c {
    '\u{2018}'..='\u{201b}' | 'ʼ' | '\u{2bb}' | '\u{2032}' | '\u{ff07}' => '\''
    '\u{201c}'..='\u{201f}' | '\u{2033}' | '\u{ff02}' => '"'
    '\u{2010}'..='\u{2015}' | '\u{2212}' | '\u{ff0d}' => '-'
    else => if unicode.is_default_ignorable(c) { none } else { c }
  }
}

pub fn single_spaced(text: Str) -> Text { unicode.words(text).join(" ") }
