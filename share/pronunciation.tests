test "spaces, dashes and capitals make no difference" {
  typed = each("uh ver uh", "Uh-ver-uh", "  UH - VER – uh ", "uh\u{a0}ver\tuh-")
  expect heard(typed, 0) == Pronunciation { syllables: ["uh", "ver", "uh"], stress: 0 }
}

test "the stress is part of a pronunciation" {
  expect heard("kee fel", 0)?.text() == "KEE-fel"
  expect heard("kee fel", 1)?.text() == "kee-FEL"
  expect heard("kee fel", 0) != heard("kee fel", 1)
}

test "the stress has to be on one of the syllables" {
  expect heard("kee fel", each(-1, 2, Int.max_value())) is none
}

test "accented letters and apostrophes are allowed" {
  expect heard("Ê’n gwə log", 0)?.text() == "Ê'N-gwə-log"
}

test "an apostrophe is the same whichever way the phone curls it" {
  expect heard(each("‘am let", "’am let", "ʼam let"), 0)?.text() == "'AM-let"
}

test "each mistake is explained" {
  expect problem_with(each("", " - ")) == "Type how it sounds."
  expect problem_with(each("kee 4", "kee, fel", "kee '", "🙂"))
    == "Use only letters, with a space between syllables."
  expect problem_with("a b c d e f g h") is none
  expect problem_with("a b c d e f g h i") == "That's more than 8 syllables."
  expect problem_with("abcdefghijkl") is none
  expect problem_with("abcdefghijklm") == "Put a space between the syllables."
}

test "a pronunciation is read back from its text and its sounds" (picks: List<u8>, stress: u8) {
  choices: [Str] = ["uh", "Ver", "thwayt", "l'n", "ô"]
  typed = picks.map(pick => Text(choices[pick % 5])).join(" ")
  if not (1 <= picks.size <= 8) { return }
  original = heard(typed, Int(stress) % picks.size) else panic("that syllable exists")
  expect from_text(original.text()) == original
  expect heard(original.sounds(), original.stress) == original
}
