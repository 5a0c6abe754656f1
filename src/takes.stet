// Works out which lines have to be recorded again. Retakes are never saved: they follow from what's
// on tape and what's in force, so they can't fall out of step with either.
import ../share/pronunciation { Pronunciation }
import ./book { Line, Recording }
import ./book_spec { is_unlike }

// A line is `provisional` if it's on tape, but its name has no pronunciation in force yet.
pub type Progress = to_record | provisional | good | retake

pub fn progress(recording: Recording, wanted: Pronunciation?) -> Progress {
  // No line that's on tape in another way, or in a way that nobody noted, escapes a retake.
  claim if wanted is some(right) and result is not :retake {
    recording == :unrecorded or recording == :said(right)
  }

  // The narrator is never called back for nothing.
  claim if result is :retake {
    wanted is some(right) and recording != :unrecorded and recording != :said(right)
  }

  claim (result is :to_record) == (recording == :unrecorded)
  claim (result is :good) == (wanted is some(right) and recording == :said(right))

  if recording is :unrecorded { return :to_record }
  current = wanted else return :provisional
  if recording is :said(said) and said == current { :good } else { :retake }
}

// How a name's lines would stand if a pronunciation were in force.
pub data Tally {
  to_record: Int = 0,
  good: Int = 0,
  retakes: Int = 0,
  retakes_by_chapter: Map<Int, Int> = Map(),
}

pub fn tally(lines: [Line], wanted: Pronunciation) -> Tally {
  claim result.to_record + result.good + result.retakes == lines.size
  claim result.to_record == lines.count(line => line.recording == :unrecorded)
  claim result.retakes == lines.count(line => is_unlike(line, wanted))
  claim result.good == lines.count(line => line.recording == :said(wanted))

  // It names just the chapters that have a line to retake, and says how many each has.
  claim every chapter: Int {
    (result.retakes_by_chapter.get(chapter) else 0) == retakes_in(lines, chapter, wanted)
  }

  claim every _, count in result.retakes_by_chapter { count > 0 }

  var sums = Tally {}
  for line in lines {
    match progress(line.recording, wanted) {
      :to_record => sums.to_record += 1
      :good | :provisional => sums.good += 1
      :retake => {
        sums.retakes += 1
        sums.retakes_by_chapter.get_or_insert(line.chapter, 0) += 1
      }
    }
  }

  sums
}

spec fn retakes_in(lines: [Line], chapter: Int, wanted: Pronunciation) -> Int {
  lines.count(line => line.chapter == chapter and is_unlike(line, wanted))
}
