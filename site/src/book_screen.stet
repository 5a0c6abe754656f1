// Where a producer or an admin edits the book's title, chapters and names.
import calls
import editing { Draft }
import icons { Icon }
import ../../src/book { Place, Title }
import ../../src/chapters { Summary }
import ../../src/manuscript
import ../../src/names { Entry }
import ./place_editing { CorrectionForm, NewPlaceForm, RemovePlaceButton }
import ./shell { Shell }

view BookScreen() at "/chapters/edit" in Shell {
  live title = await Server.manuscript.book_title()
  live contents = await Server.chapters.contents()
  live entries = await Server.names.list()

  <title>"Edit the book"</title>
  <a class="back-link" href="/chapters"><Icon name={icons.arrow_left}/>"All chapters"</a>
  <hgroup>
    <h1>"Edit the book"</h1>
    <p>
      "Add the chapters and the names here. Then open a chapter to paste its text, or to type its lines."
    </p>
  </hgroup>
  <div class="columns book-editor">
    <section class="card stack">
      <h2>"Title"</h2>
      <TitleForm
        label="Book's title"
        title={@title}
        on.save={await Server.manuscript.set_title(value)}
      />
      <h2>"Chapters"</h2>
      for chapter in @contents.chapters { <ChapterForm chapter={chapter}/> }
      <NewChapterForm/>
    </section>
    <section class="card stack">
      <h2>"Names"</h2>
      <NewPlaceForm/>
      <ul class="list">
        for entry in @entries.sorted_by(it => it.name) { <PlaceRow entry={entry}/> }
      </ul>
    </section>
  </div>
}

view ChapterForm(chapter: Summary) {
  <TitleForm
    label="Title of chapter {chapter.number}"
    title={chapter.title}
    on.save={await Server.manuscript.rename_chapter(chapter.number, value)}
  >
    <span class="chapter-number">{chapter.number}</span>
  </TitleForm>
}

view TitleForm(label: Str, title: Title, on.save: calls.Edit<Title>, children: view()) {
  var draft = Draft.of(title)

  <form class="row" edits={edit @draft} key={label} on.submit={await on.save(form)}>
    children()
    <div class="grow"><input aria-label={label} value={edit @draft} required/></div>
    <button aria-label="Save: {label}" disabled={@draft.text() == title}>"Save"</button>
  </form>
}

view NewChapterForm() {
  <form
    class="row"
    on.submit={
      await Server.manuscript.add_chapter(form)
      form.reset()
    }
  >
    <div class="grow">
      <input
        name="title"
        aria-label="Next chapter's title"
        placeholder="Next chapter's title"
        required
      />
    </div>
    <button>"Add chapter"</button>
  </form>
}

view PlaceRow(entry: Entry) {
  var is_correcting = false

  <li>
    if @is_correcting {
      <CorrectionForm
        id={entry.id}
        place={Place { name: entry.name, kind: entry.kind }}
        on.close={@is_correcting = false}
      />
    } else {
      <div>{entry.name} <small>{entry.kind.label}</small></div>
      if entry.lines == 0 { <span class="badge">"No lines yet"</span> }
      <span class="place-buttons">
        if entry.recorded == 0 { <RemovePlaceButton entry={entry}/> }
        <button class="ghost" aria-label="Correct {entry.name}" on.click={@is_correcting = true}>
          "Correct"
        </button>
      </span>
    }
  </li>
}
