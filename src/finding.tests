// Each name is its own id.
fn found_in(text: Str, names: [Str]) -> List<(Int, Text, Text)> {
  places = names.map(name => (name.text(), Place { name, kind: :hill }))
  lines(text, places).map(line => (Int(line.page), line.place_id, line.text))
}

test "a sentence gives one line for each name, in the order that they come" {
  sentence = "From Cark to Brigg, and back to Cark."
  expect found_in("[p. 1] It rained. {sentence} Brigg again.", ["Aughill", "Brigg", "Cark"])
    == [(1, "Cark", sentence), (1, "Brigg", sentence), (1, "Brigg", "Brigg again.")]
}

test "a name is found inside a longer name, but not inside a word" {
  expect found_in("[p. 1] KEIGH FELL. Keighley.", ["Fell", "Keigh Fell", "Keigh"]).map(it => it.1)
    == ["Keigh", "Keigh Fell", "Fell"]
}

test "a mention wholly in small letters counts only if its name is written so" {
  text = "[p. 1] I hope so. At the mill. By the Mill. HOPE. Keigh fell."
  expect found_in(text, ["Hope", "the mill", "Keigh Fell"]).map(it => it.2)
    == ["At the mill.", "By the Mill.", "HOPE.", "Keigh fell."]
}

test "a line is on the page where it begins" {
  expect found_in("[p. 1] We came [p. 2] to Cark. [p. 3] Cark!", ["Cark"])
    == [(1, "Cark", "We came to Cark."), (3, "Cark", "Cark!")]
}

test "a mention across a sentence's end takes both, and other names keep to their own" {
  expect found_in("[p. 1] Cark has St. [p. 2] Bride’s and Brigg. Shut.", [
    "Brigg", "Cark", "St. Bride's",
  ])
    == [
      (1, "Cark", "Cark has St."),
      (1, "St. Bride's", "Cark has St. Bride’s and Brigg."),
      (2, "Brigg", "Bride’s and Brigg."),
    ]
  expect found_in("[p. 1] On Pen\n\n[p. 2]\n\nGwaelog.", ["Pen Gwaelog"])
    == [(1, "Pen Gwaelog", "On Pen Gwaelog.")]
}

test "a name that ends a sentence by itself doesn't take the next" {
  expect found_in("[p. 1] To Westward Ho!\u{200e} It rained.", ["Westward Ho!"]).map(it => it.2)
    == ["To Westward Ho!\u{200e}"]
}

test "mentions that share a sentence share a line" {
  (there, again) = ("From St. Bride's we went back to St. Bride's.", "St. Bride's was shut.")
  expect found_in("[p. 1] {there} {again}", ["St. Bride's"]).map(it => it.2) == [there, again]
}

test "a name is found however it's typeset" {
  text = "[p. 1] To St\u{a0}\u{200b} Bee’s\u{2011}le–Mo\u{302}r. To Ulver\u{ad}haugh."
  expect found_in(text, ["Ulverhaugh", "St Bee's-le-Môr"]).map(it => it.1)
    == ["St Bee's-le-Môr", "Ulverhaugh"]
}
