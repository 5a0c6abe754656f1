// Manuscripts and phones set the same words in different characters.
import unicode

// Gives text as a plain keyboard would type it, for comparing. It has single spaces, straight
// apostrophes and hyphens, and nothing that can't be seen.
pub fn plain(text: Str) -> Text {
  var typed = ""
  for c in text.chars {
    if plain_char(c) is some(key) { typed.push_char(key) }
  }

  unicode.nfc(single_spaced(typed))
}

// Returns none for a character that can't be seen.
pub fn plain_char(c: Char) -> Char? {
  match c {
    '‘' | '’' | 'ʼ' => '\''
    '\u{2010}'..='\u{2015}' => '-'
    else => if unicode.is_default_ignorable(c) { none } else { c }
  }
}

pub fn single_spaced(text: Str) -> Text { unicode.words(text).join(" ") }
