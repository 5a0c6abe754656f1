const kee_fel = Pronunciation { syllables: ["kee", "fel"], stress: 0 }
const other_stress = Pronunciation { syllables: ["kee", "fel"], stress: 1 }
const other_sounds = Pronunciation { syllables: ["keeth", "fel"], stress: 0 }

test "other sounds, another stress and a guess all need a retake" {
  recording: Recording = each(:said(other_sounds), :said(other_stress), :guessed)
  expect progress(recording, kee_fel) is :retake
  expect progress(recording, none) is :provisional
}
