// Chapters' texts, and previews of what saving would do.
import calls { ExportCall, Seen }
import test_tabs { BrowserTab, css }
import server/scenarios { TestClient }
import ../manuscript
import ../previews { Preview }
import ../sample_book
import ../texts
import ./team { Team }

// The sentences of a chapter's lines in the sample, each after a marker for its page.
pub fn own_sentences(chapter: Int) -> Text {
  sample_book.chapters[chapter - 1].lines.map(((page, text)) => "[p. {page}] {text}").join(" ")
}

pub fn hope_text() -> Text { "{own_sentences(7)} [p. 125] Hope was a long way back." }

pub const border_text = """
  [p. 93] The border wanders over Pen Gwaelog like a man looking for his keys. It rained.
  [p. 98] I slept in a barn at Sleaghyll, by permission of a girl of nine. "Is Quernhowe far from Sleaghyll?" she asked. I looked back at Pen
  [p. 99]
  Gwaelog, and Pen Gwaelog looked back.
  """

// Gives the call that would confirm a preview of this text, as it is now.
pub fn text_save(person: TestClient, chapter: Int, text: Str) -> ExportCall<()> {
  Server.texts.save(chapter, text, Seen.of(person.send(Server.texts.preview(chapter, text)).stamp))
}

// Returns the preview that was confirmed.
pub fn paste_text(crew: Team, chapter: Int, text: Str) -> Preview {
  shown = crew.producer.send(Server.texts.preview(chapter, text))
  crew.producer.send(Server.texts.save(chapter, text, Seen.of(shown.stamp)))
  shown
}

// Adds a name, after confirming its preview.
pub fn add_name(person: TestClient, name: Str) {
  shown = person.send(Server.manuscript.preview_place(name, :hill))
  person.send(Server.manuscript.add_place(name, :hill, Seen.of(shown.stamp)))
}

// Says how many are kept, and the pages of the rest. A new line that counts as on tape has a star.
pub fn outline(shown: Preview) -> Text {
  added = shown.added.map(line => "{line.page}{if line.is_on_tape { "*" } else { "" }}")
  (removed, left) =
    (shown.removed.map(it => "{it.page}"), shown.left_on_tape.map(it => "{it.page}"))
  "kept {shown.kept}, new [{added.join(" ")}], removed [{removed.join(" ")}], left [{left.join(" ")}]"
}

// Gives an open preview's headings, and each line's place, bold words and status.
pub fn preview_rows(tab: BrowserTab) -> List<Text> {
  tab.texts(css("dialog :is(h3, .page, b, .status)"))
}
