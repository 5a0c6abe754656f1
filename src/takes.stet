// Works out which lines have to be recorded again. Retakes are never saved: they follow from what's
// on tape and what's in force, so they can't fall out of step with either.
import ../share/pronunciation { Pronunciation }
import ./book { Recording }

// A line is `provisional` if it's on tape, but its name has no pronunciation in force yet.
pub type Progress = to_record | provisional | good | retake

pub fn progress(recording: Recording, wanted: Pronunciation?) -> Progress {
  // No line that's on tape in another way, or in a way that nobody noted, escapes a retake.
  claim if wanted is some(right) and result is not :retake {
    recording == :unrecorded or recording == :said(right)
  }

  // The narrator is never called back for nothing.
  claim if result is :retake {
    wanted is some(right) and recording != :unrecorded and recording != :said(right)
  }

  claim (result is :to_record) == (recording == :unrecorded)
  claim (result is :good) == (wanted is some(right) and recording == :said(right))

  if recording is :unrecorded { return :to_record }
  current = wanted else return :provisional
  if recording is :said(said) and said == current { :good } else { :retake }
}
