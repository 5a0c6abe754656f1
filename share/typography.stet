// What counts as the same text, and as the same name. Manuscripts and phones set the same words in
// different characters.
import unicode

// Gives text as a plain keyboard would type it, for comparing. It has single spaces, straight
// quotes and hyphens, no ligatures, and nothing that can't be seen.
pub fn plain(text: Str) -> Text {
  var typed = ""
  for c in text.chars { add_plain(edit typed, c) }
  unicode.nfc(single_spaced(typed))
}

pub fn add_plain(edit typed: Text, c: Char) {
  match c {
    'ﬀ' => typed.add("ff")
    'ﬁ' => typed.add("fi")
    'ﬂ' => typed.add("fl")
    'ﬃ' => typed.add("ffi")
    'ﬄ' => typed.add("ffl")
    'ﬅ' | 'ﬆ' => typed.add("st")
    else => if not is_invisible(c) { typed.push_char(plain_char(c)) }
  }
}

pub fn is_invisible(c: Char) -> Bool { unicode.is_default_ignorable(c) }

// Besides the curly quotes and the dashes, this has the okina, the primes, the minus sign and the
// full-width forms.
pub fn plain_char(c: Char) -> Char {
  match c {
    '\u{2018}'..='\u{201b}' | 'ʼ' | '\u{2bb}' | '\u{2032}' | '\u{ff07}' => '\''
    '\u{201c}'..='\u{201f}' | '\u{2033}' | '\u{ff02}' => '"'
    '\u{2010}'..='\u{2015}' | '\u{2212}' | '\u{ff0d}' => '-'
    else => c
  }
}

pub fn single_spaced(text: Str) -> Text { unicode.words(text).join(" ") }

// Names with the same spelling are one name. This is looser than the key in `PlaceIndexes`, which
// can't be widened: a server that had already saved two such names wouldn't start.
pub fn spelling_of(name: Str) -> Text {
  var spelling = "", is_on_i = false
  for c in unicode.nfd(plain(unicode.name_key(name))).chars {
    // Turkish pairs i with İ and ı with I, and a name's language isn't known, so all four are i.
    if unicode.category(c) is not :nonspacing_mark { is_on_i = c is 'i' | 'ı' }
    if is_on_i and c == dot_above { continue }
    spelling.push_char(if c == 'ı' { 'i' } else { c })
  }

  spelling
}

const dot_above = '\u{307}'
