// Manuscripts and phones set the same words in different characters.
import unicode

// Gives text as a plain keyboard would type it, for comparing. It has single spaces, straight
// apostrophes and hyphens, and nothing that can't be seen.
pub fn plain(text: Str) -> Text {
  var typed = ""
  for c in text.chars {
    match c {
      '‘' | '’' | 'ʼ' => typed.add("'")
      '\u{2010}'..='\u{2015}' => typed.add("-")
      else => if not unicode.is_default_ignorable(c) { typed.push_char(c) }
    }
  }

  unicode.nfc(single_spaced(typed))
}

pub fn single_spaced(text: Str) -> Text { unicode.words(text).join(" ") }
