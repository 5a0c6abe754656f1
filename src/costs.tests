import ./book { Recording }

const kee_fel = Pronunciation { syllables: ["kee", "fel"], stress: 0 }
const other_stress = Pronunciation { syllables: ["kee", "fel"], stress: 1 }
const other_sounds = Pronunciation { syllables: ["keeth", "fel"], stress: 0 }

// Each of these is a line's chapter, and how it's on tape.
fn cost_with(lines: [(Int, Recording)]) -> Cost {
  var db = State {}
  for at, (chapter, recording) in lines {
    db.chapters.put(chapter, "Day {chapter}")
    db.lines.put("{at}", Line {
      chapter,
      page: 1,
      place_id: "keigh",
      text: "Keigh Fell",
      recording,
    })
  }

  of(db, "keigh", kee_fel)
}

test "a cost counts each line once, and names only the chapters with retakes" {
  cost = cost_with([
    (4, :guessed),
    (1, :said(other_stress)),
    (2, :said(kee_fel)),
    (4, :said(other_sounds)),
    (4, :unrecorded),
    (5, :unrecorded),
  ])
  expect (cost.retakes, cost.good, cost.to_record) == (3, 1, 2)
  expect cost.chapters.map(it => (it.number, it.lines)) == [(1, 1), (4, 2)]
}

expect cost_with([]) == Cost { retakes: 0, good: 0, to_record: 0, chapters: [], other_ways: [] }
