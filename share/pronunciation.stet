// How a name sounds. The page reads what's typed with the same code as the server.
import unicode
import ./typography

pub const max_syllables = 8
const max_letters = 12

// `stress` is the position of the stressed syllable. The syllables are in lower case, so that `==`
// says whether two pronunciations are the same.
pub data Pronunciation { syllables: List<Text>, stress: Int } where 0 <= stress < syllables.size

// Reads what a researcher types, such as "uh ver uh" or "uh-ver-uh". Returns none if that has a
// problem, or if there's no syllable at `stress`.
pub fn heard(sounds: Str, stress: Int) -> Pronunciation? {
  if problem_with(sounds) is not none { return none }
  syllables = syllables_of(sounds)
  if 0 <= stress < syllables.size { Pronunciation { syllables, stress } } else { none }
}

pub fn syllables_of(typed: Str) -> List<Text> {
  plain = unicode.lower(typography.plain(typed))
  plain.replace("-", " ").words().list().map(part => Text(part))
}

// Returns what to tell the researcher, or none if this can be a pronunciation.
pub fn problem_with(typed: Str) -> Text? {
  syllables = syllables_of(typed)
  if syllables.is_empty() { return "Type how it sounds." }
  if not syllables.all(is_spelled_out) {
    return "Use only letters, with a space between syllables."
  }

  if syllables.size > max_syllables { return "That's more than {max_syllables} syllables." }
  if syllables.any(syllable => syllable.char_count() > max_letters) {
    return "Put a space between the syllables."
  }

  none
}

fn is_spelled_out(syllable: Str) -> Bool {
  letters = syllable.replace("'", "")
  not letters.is_empty() and letters.chars.all(unicode.is_letter)
}

pub fn Pronunciation.sounds(self) -> Text { @syllables.join(" ") }

// Gives the stressed syllable in capitals, as a narrator's list usually does.
pub fn Pronunciation.syllable_text(self, position: Int) -> Text {
  syllable = @syllables[position]
  if position == @stress { unicode.upper(syllable) } else { syllable }
}

// Gives the whole of it, as in "UH-ver-uh".
pub fn Pronunciation.text(self) -> Text {
  List.filled_by(@syllables.size, position => @syllable_text(position)).join("-")
}

// Reads what `text` writes.
pub fn from_text(text: Str) -> Pronunciation? {
  stress = try text.split('-').list().find_where(part => part != unicode.lower(part))
  heard(text, stress)
}
