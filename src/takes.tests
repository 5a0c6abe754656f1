const kee_fel = Pronunciation { syllables: ["kee", "fel"], stress: 0 }
const other_stress = Pronunciation { syllables: ["kee", "fel"], stress: 1 }
const other_sounds = Pronunciation { syllables: ["keeth", "fel"], stress: 0 }

fn line(chapter: Int, recording: Recording) -> Line {
  Line { chapter, page: 1, place_id: "keigh", text: "Keigh Fell", recording }
}

test "other sounds, another stress and a guess all need a retake" {
  recording: Recording = each(:said(other_sounds), :said(other_stress), :guessed)
  expect progress(recording, kee_fel) is :retake
  expect progress(recording, none) is :provisional
}

test "a tally counts each line once, and names only the chapters with retakes" {
  lines = [
    line(4, :guessed),
    line(1, :said(other_stress)),
    line(2, :said(kee_fel)),
    line(4, :said(other_sounds)),
    line(4, :unrecorded),
    line(5, :unrecorded),
  ]
  sums = tally(lines, kee_fel)
  expect (sums.retakes, sums.good, sums.to_record) == (3, 1, 2)
  expect sums.retakes_by_chapter == Map.of([(1, 1), (4, 2)], pair => pair)
}

expect tally([], kee_fel) == Tally {}
