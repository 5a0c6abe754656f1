// What a pronunciation costs in studio time, which the producer weighs before final approval.
import ../share/pronunciation { Pronunciation }
import ./book { Line }
import ./state { State }
import ./takes

pub data ChapterCost { key number: Int, title: Text, lines: Int }

// One of the other ways in which the name is on tape. `said` is none if nobody noted how.
pub data OtherWay { said: Pronunciation?, lines: Int }

pub data Cost {
  retakes: Int,
  good: Int,
  to_record: Int,
  chapters: List<ChapterCost>,
  other_ways: List<OtherWay>,
}

pub fn of(db: State, place_id: Str, wanted: Pronunciation) -> Cost {
  lines = db.lines_about(place_id)
  tally = takes.tally(lines, wanted)
  chapters = tally.retakes_by_chapter.map((number, count) => {
    ChapterCost { number, title: db.chapter_title(number), lines: count }
  })

  Cost {
    retakes: tally.retakes,
    good: tally.good,
    to_record: tally.to_record,
    chapters: chapters.sorted_by(chapter => chapter.number),
    other_ways: other_ways(lines, wanted),
  }
}

fn other_ways(lines: [Line], wanted: Pronunciation) -> List<OtherWay> {
  var counts = Map<Pronunciation?, Int>()
  for line in lines {
    if takes.progress(line.recording, wanted) is not :retake { continue }
    said: Pronunciation? = if line.recording is :said(known) { known } else { none }
    counts.get_or_insert(said, 0) += 1
  }

  counts.map((said, count) => OtherWay { said, lines: count })
}
