// Pairs a chapter's saved lines with those that are found in its text.
import ../share/typography { plain }
import ./book { Line }
import ./finding { Found }
import ./plan_spec { reads_as }

// What becomes of a saved line. It's `missing` if it's no longer in the text.
pub type Fate = found_again(Found) | missing

// By a line's id.
pub type Fates = Map<Text, Fate>

// A line's name, and its words as they read.
type Wording = (Text, Text)

// This also counts the lines before it that have the same, so that repeats pair up in order.
type Key = (Wording, Int)

fn next_key(edit counts: Map<Wording, Int>, words: Wording) -> Key {
  count = counts.get(words) else 0
  counts[words] = count + 1
  (words, count)
}

fn by_key(lines: [Found]) -> Map<Key, Found> {
  claim result.values() == lines
  claim every key, found in result {
    lines.has(found) and key.0 == (found.place_id, plain(found.text))
  }

  var keyed = Map<Key, Found>(), counts = Map<Wording, Int>()
  for done, found in lines {
    invariant keyed.values() == lines[..done]
    invariant every key, it in keyed {
      key.0 == (it.place_id, plain(it.text)) and key.1 < (counts.get(key.0) else 0)
    }

    keyed[next_key(edit counts, (found.place_id, plain(found.text)))] = found
  }

  keyed
}

// Returns the lines that are new, and what becomes of each row.
pub fn pair_up(rows: [(Text, Line)], lines: [Found]) -> (List<Found>, Fates) {
  proved require rows.all_distinct(row => row.0)

  claim every found in lines {
    result.0.has(found) or any id: Text { result.1.get(id) == :found_again(found) }
  }

  claim every (id, line) in rows {
    if result.1.get(id) is some(:found_again(found)) { lines.has(found) and reads_as(line, found) }
  }

  claim every found in result.0 { lines.has(found) }
  claim every id: Text {
    result.1.has(id) == any row in rows { row.0 == id }
  }

  keyed = by_key(lines)
  var fates = Fates(), ids = Map<Key, Text>(), counts = Map<Wording, Int>()
  for done, (id, line) in rows {
    invariant every it: Text {
      fates.has(it) == any row in rows[..done] { row.0 == it }
    }

    invariant every key, it in ids { fates.get(it) == fate_of(keyed, key) }
    invariant every (it, was) in rows[..done] {
      if fates.get(it) is some(:found_again(found)) { lines.has(found) and reads_as(was, found) }
    }

    key = next_key(edit counts, (line.place_id, plain(line.text)))
    prove not fates.has(id)
    prove if keyed.get(key) is some(found) { lines.has(found) and reads_as(line, found) }
    ids[key] = id
    fates[id] = fate_of(keyed, key)
  }

  (keyed.filter((key, _) => not ids.has(key)).values(), fates)
}

fn fate_of(keyed: Map<Key, Found>, key: Key) -> Fate {
  if keyed.get(key) is some(found) { :found_again(found) } else { :missing }
}
