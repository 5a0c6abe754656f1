fn words_of(text: Str) -> List<Text> { of("[p. 1] {text}").map(it => it.words) }
fn paged(text: Str) -> List<(Int, Text)> { of(text).map(it => (Int(it.page), it.words)) }

fn told(text: Str) -> Text {
  _ = of(text) catch error { return error.message }
  ""
}

test "a sentence ends after a stop and its closing marks, where a space follows" {
  expect words_of("One. Two?\nThree!\u{a0}4. “Five.”")
    == ["One.", "Two?", "Three!", "4.", "“Five.”"]
  expect words_of(`("Go!") He went.’ [Far.] „Ja.“ Yes?! So... End`)
    == [`("Go!")`, "He went.’", "[Far.]", "„Ja.“", "Yes?!", "So...", "End"]
}

test "a sentence doesn't end before a small letter, with no space, or at other marks" {
  text = each(
    `"Is it far?" she asked.`,
    "At 3.5 m.p.h. or so. étape two.",
    "One.Two., Three",
    "Well… No: Never; Not (once) Again",
  )
  expect words_of(text) == [text]
}

test "a quote that stands apart from the stop begins the next sentence" {
  expect words_of(`One. " Two`) == ["One.", `" Two`]
}

test "a blank line always ends a sentence, and one line break never does by itself" {
  row = each("\n", "\r\n", "\r", "\u{2028}")
  blank = each("", " \t", "\u{a0}\u{200b}")
  expect words_of("A heading{row}{blank}{row}then{row}More") == ["A heading", "then More"]
}

test "a marker begins a page, and is no part of the words" {
  expect paged("\u{feff}\n [p. 3] One. Two [p. 4] halves. [p.5][P.\n07]Ulver[p. 9999]haugh.")
    == [(3, "One."), (3, "Two halves."), (7, "Ulverhaugh.")]
  expect paged("[p. 1] One.[p. 2] Two. [p. 3] and on") == [(1, "One."), (2, "Two. and on")]
  expect paged("[p. 1]") == []
}

test "a row with only a marker isn't blank, and doesn't hide one that is" {
  expect paged("[p. 1] Pen\n[p. 2]\nGwaelog") == [(1, "Pen Gwaelog")]
  expect paged(each("[p. 1] Pen\n\n[p. 2]\nGwaelog", "[p. 1] Pen\n[p. 2]\n\nGwaelog"))
    == [(1, "Pen"), (2, "Gwaelog")]
}

test "brackets with anything else in them are words" {
  text = each("See [p. iv] too", "See [pp. 3] too", "See [p. 3-4] too", "See [p. 3", "See [p.]")
  expect words_of(text).join(" ") == text
}

test "what can't be seen makes no difference to where a sentence ends" {
  expect words_of("One.\u{200e}” \u{200b} Two. \u{2060}three") == ["One.\u{200e}”", "Two. three"]
}

test "a text's refusal says where" {
  expect told("") == "The text has to begin with a page marker, such as [p. 93]."
  expect told("Quernhowe. [p. 1]")
    == "The text has to begin with a page marker, such as [p. 93]. It now begins “Quernhowe. [p. 1]”"
  expect told("[p. 5] One. [p. 5] Two.")
    == "Pages have to rise, but page 5 follows page 5. See “[p. 5] Two.”"
  expect told("[p. 5] One. [p. 4] Two.").starts_with("Pages have to rise")
  page = each("0", "10000", "99999999999999999999")
  expect told("[p. {page}] One.") == "Pages go from 1 to 9999. See “[p. {page}] One.”"
}

test "the limits count characters, and a sentence's leaves out markers and extra spaces" {
  half = "ô".repeat(999)
  expect told("[p. 1] One. Ô{half}  [p. 2]\n{half}") == ""
  expect told("[p. 1] One. Ô{half}  [p. 2]\n{half}.")
    == "A sentence on page 1 has 2,001 characters, and can have 2,000. It begins “Ô{"ô".repeat(39)}…”"

  longest = "[p. 1] Ô. {"Ô, a road. ".repeat(9_090)}"
  expect longest.char_count() == 100_000 and told(longest) == ""
  expect told("{longest}X")
    == "The text has 100,001 characters, and can have 100,000. It goes over at “X”"
}

test "any text that's accepted keeps all that can be read of it" (rows: List<Text>) {
  text = rows.join("\n").replace("[", "(")
  found = words_of(text) catch _ { return }
  expect typography.plain(found.join(" ")) == typography.plain(text)
  expect found.all(words => not typography.plain(words).is_empty())
}
