// Finds the lines in a chapter's text.
import text_search { Span }
import ../share/mentions { Prose }
import ./book { Page, Place }
import ./sentences { Sentence }

// `mention` is where its name first comes, among all of the chapter's words.
pub data Found { place_id: Text, name: Text, page: Page, text: Text, mention: Span }

// Gives a line for each of these names in each sentence that mentions it, in the text's order.
pub fn lines(text: Str, places: [(Text, Place)]) -> List<Found> {
  claim if succeeds {
    every line in result {
      any (id, _) in places { id == line.place_id }
    }
  }

  parts = sentences.of(text)
  words = parts.map(sentence => sentence.words[..]).join(" ")
  (prose, starts) = (Prose(words), starts_of(parts))
  found = places.flat_map(((place_id, place)) => {
    runs(prose.find(place.name), starts).map(run => Found {
      place_id,
      name: place.name,
      page: parts[run.first].page,
      text: words[starts[run.first]..starts[run.last + 1] - 1],
      mention: run.mention,
    })
  })

  found.sorted_by(line => (line.mention.start, line.mention.end))
}

// Gives where each sentence begins once they're joined by spaces, and where another would.
fn starts_of(parts: [Sentence]) -> List<Int> {
  var starts: List<Int> = [0]
  for at, sentence in parts { starts.push(starts[at] + sentence.words.size + 1) }
  starts
}

// The sentences that make one line.
data Run { first: Int, last: Int, mention: Span }

// A mention takes each sentence that it touches, and mentions that share a sentence share a line.
fn runs(spans: [Span], starts: [Int]) -> List<Run> {
  var found = List<Run>()
  for mention in spans {
    first = starts.partition_point(start => start <= mention.start) - 1
    last = starts.partition_point(start => start < mention.end) - 1
    if found.last()?.last == first {
      found[found.size - 1].last = last
    } else {
      found.push(Run { first, last, mention })
    }
  }

  found
}
