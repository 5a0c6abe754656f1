// The book that's being recorded.
import json { Json }
import unicode
import server/store
import ../share/pronunciation { Pronunciation }
import ./takes

// A form shows the message that follows each `where`.
pub type PlaceName = Text
  where not it.is_blank() and it.char_count() <= 60, "Enter a name of up to 60 characters."

pub type Title = Text
  where not it.is_blank() and it.char_count() <= 100, "Enter a title of up to 100 characters."

// A line that's typed by hand. One that's found in a text may be longer.
pub type LineText = Text
  where not it.is_blank() and it.char_count() <= 500, "Enter a line of up to 500 characters."

pub type Page = Int where 1 <= it <= 9_999, "Enter a page from 1 to 9999."

pub table PlaceKind | label: Str {
  hill              | "Hill"
  hamlet            | "Hamlet"
  village           | "Village"
  water             | "River or lake"
  landmark          | "Landmark"
}

pub data Place { name: PlaceName, kind: PlaceKind }

// A correction sends one whole, so it can hold nothing private.
pub Place is Json

pub data PlaceIndexes { name: store.Index<Text> }

pub PlaceIndexes is store.Indexes<Text, Place> {
  // A name that was entered twice could be given two pronunciations.
  fn add_keys(edit self, _id: Text, place: Place) { @name.add_unique(unicode.name_key(place.name)) }
}

// What's on tape for a line. It's `guessed` if nobody noted how it was read, because the name had
// no pronunciation in force or the narrator wasn't sure.
pub type Recording = unrecorded | guessed | said(Pronunciation)

// A chapter's whole text, as it was pasted. `revision` counts the times that it has changed.
pub data ChapterText { text: Text, revision: Int }

// A line is `typed` until its chapter has a text. Then it's `found`, with where its name first
// comes among the chapter's words, or else `dropped`, if it's on tape but no longer in the text.
pub type Origin = typed | found(start: Int, end: Int) | dropped

// A sentence that mentions a place. `earlier` is what was on tape before the narrator last marked
// it.
pub data Line {
  chapter: Int,
  page: Page,
  place_id: Text,
  text: Text,
  recording: Recording,
  earlier: Recording? = none,
  origin: Origin = :typed,
}

// A chapter's lines are listed by this.
pub fn Line.rank(self) -> (Int, Int, Int) {
  match @origin {
    :found(start, end) => (0, start, end)
    :typed | :dropped => (1, Int(@page), 0)
  }
}

// Notes that the line has been read with this pronunciation in force. One that didn't need reading
// is left alone.
pub fn Line.record(edit self, in_force: Pronunciation?) {
  if takes.progress(@recording, in_force) is :good | :provisional { return }
  @earlier = @recording
  @recording = if in_force is some(said) { :said(said) } else { :guessed }
}

// Notes that the line is on tape, but nobody knows how. Even if it was so already, this is a mark
// that can be undone.
pub fn Line.record_unnoted(edit self) {
  @earlier = @recording
  @recording = :guessed
}

pub data LineIndexes { chapter: store.Index<Int>, place: store.Index<Text> }

pub LineIndexes is store.Indexes<Text, Line> {
  fn add_keys(edit self, _id: Text, line: Line) {
    @chapter.add(line.chapter)
    @place.add(line.place_id)
  }
}
