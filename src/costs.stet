// What a pronunciation costs in studio time, which the producer weighs before final approval.
import ../share/pronunciation { Pronunciation }
import ./book { Line }
import ./book_spec { about, is_unlike }
import ./state { State }
import ./takes

pub data ChapterCost { key number: Int, title: Text, lines: Int }

// One of the other ways in which the name is on tape. `said` is none if nobody noted how.
pub data OtherWay { said: Pronunciation?, lines: Int }

pub data Cost {
  retakes: Int,
  good: Int,
  to_record: Int,
  chapters: List<ChapterCost>,
  other_ways: List<OtherWay>,
}

pub fn of(db: State, place_id: Str, wanted: Pronunciation) -> Cost {
  claim if succeeds { is_true_cost(result, about(db, place_id), wanted) }
  claim if succeeds {
    result.retakes + result.good + result.to_record == about(db, place_id).size
  }

  lines = db.lines_about(place_id)
  chapters = chapter_costs(db, lines, wanted)
  retakes = chapters.sum(chapter => chapter.lines)
  to_record = lines.count(line => line.recording is :unrecorded)
  good = lines.size - retakes - to_record
  cost = Cost { retakes, good, to_record, chapters, other_ways: other_ways(lines, wanted) }
  proof order_is_ignored(cost, lines, about(db, place_id), wanted)
  cost
}

fn chapter_costs(db: State, lines: [Line], wanted: Pronunciation) -> List<ChapterCost> {
  claim if succeeds { are_true_chapters(result, lines, wanted) }
  claim if succeeds {
    result.sum(it => it.lines) == lines.count(line => is_unlike(line, wanted))
  }

  counts = retakes_by_chapter(lines, wanted)
  chapters = counts.map((number, count) => {
    ChapterCost { number, title: db.chapter_title(number), lines: count }
  })

  prove every chapter in chapters { counts.get(chapter.number) == chapter.lines }
  prove every line in lines {
    if is_unlike(line, wanted) { counts.has(line.chapter) }
  }

  prove are_true_chapters(chapters, lines, wanted)
  chapters.sorted_by(chapter => chapter.number)
}

fn retakes_by_chapter(lines: [Line], wanted: Pronunciation) -> Map<Int, Int> {
  // It names just the chapters that have a line to retake, and says how many each has.
  claim every chapter: Int {
    (result.get(chapter) else 0) == retakes_in(lines, chapter, wanted)
  }

  claim every _, count in result { count > 0 }
  claim result.values().sum() == lines.count(line => is_unlike(line, wanted))

  var counts = Map<Int, Int>()
  for line in lines {
    if takes.progress(line.recording, wanted) is :retake {
      counts.get_or_insert(line.chapter, 0) += 1
    }
  }

  counts
}

fn other_ways(lines: [Line], wanted: Pronunciation) -> List<OtherWay> {
  claim are_true_ways(result, lines, wanted)

  var counts = Map<Pronunciation?, Int>()
  for line in lines {
    if takes.progress(line.recording, wanted) is not :retake { continue }
    said: Pronunciation? = if line.recording is :said(known) { known } else { none }
    counts.get_or_insert(said, 0) += 1
  }

  counts.map((said, count) => OtherWay { said, lines: count })
}

// ## What the claims above mean

// `lines` are all of a name's lines.
pub spec fn is_true_cost(cost: Cost, lines: [Line], wanted: Pronunciation) -> Bool {
  cost.retakes == lines.count(line => is_unlike(line, wanted))
    and cost.good == lines.count(line => line.recording == :said(wanted))
    and cost.to_record == lines.count(line => line.recording == :unrecorded)
    and are_true_chapters(cost.chapters, lines, wanted)
    and are_true_ways(cost.other_ways, lines, wanted)
}

// Each chapter that has a line to retake is there once, with its count, and no other is.
spec fn are_true_chapters(chapters: [ChapterCost], lines: [Line], wanted: Pronunciation) -> Bool {
  chapters.all_distinct(chapter => chapter.number)
    and (every line in lines {
      if is_unlike(line, wanted) {
        any chapter in chapters { chapter.number == line.chapter }
      }
    })
    and (every chapter in chapters {
      chapter.lines > 0 and chapter.lines == retakes_in(lines, chapter.number, wanted)
    })
}

spec fn retakes_in(lines: [Line], chapter: Int, wanted: Pronunciation) -> Int {
  lines.count(line => line.chapter == chapter and is_unlike(line, wanted))
}

// Each other way that's on tape is there once, with its count, and no other is.
spec fn are_true_ways(ways: [OtherWay], lines: [Line], wanted: Pronunciation) -> Bool {
  ways.all_distinct(way => way.said)
    and (every line in lines {
      if is_unlike(line, wanted) {
        any way in ways { is_said_as(line, way.said) }
      }
    })
    and (every way in ways {
      way.said != wanted
        and way.lines > 0
        and way.lines == lines.count(line => is_said_as(line, way.said))
    })
}

spec fn is_said_as(line: Line, said: Pronunciation?) -> Bool {
  if said is some(known) { line.recording == :said(known) } else { line.recording == :guessed }
}

proof fn order_is_ignored(cost: Cost, a: [Line], b: [Line], wanted: Pronunciation) {
  require is_permutation(a, b) and is_true_cost(cost, a, wanted)

  claim is_true_cost(cost, b, wanted)

  permutation_has_same_items(a, b)
  prove are_true_chapters(cost.chapters, b, wanted)
  prove are_true_ways(cost.other_ways, b, wanted)
}
