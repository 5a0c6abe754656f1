// The book's contents, with each chapter's progress.
import icons { Icon }
import widgets/toasts
import ../../src/access { Action }
import ../../src/account
import ../../src/chapters { Summary }
import ../../src/sample
import ./shell { Shell }

view ChaptersScreen() at "/chapters" in Shell {
  live me = await Server.account.me()
  live contents = await Server.chapters.contents()
  live lines = @contents.chapters.sum(chapter => chapter.lines)
  live recorded = @contents.chapters.sum(chapter => chapter.recorded)

  <title>"Chapters"</title>
  if @contents.has_book {
    <header>
      <hgroup>
        <h1>{@contents.title}</h1>
        <p>"Lines with a place name in them: {@recorded} of {@lines} recorded"</p>
      </hgroup>
      if @me.allowed.has(:edit_book) {
        <a class="button" href="/chapters/edit"><Icon name={icons.pencil}/>"Edit the book"</a>
      }
    </header>
    <ol class="tiles">
      for chapter in @contents.chapters { <ChapterRow chapter={chapter}/> }
    </ol>
  } else {
    <NoBook allowed={@me.allowed}/>
  }
}

view ChapterRow(chapter: Summary) {
  <li>
    <a class="tile" href="/chapters/{chapter.number}" aria-label="Chapter {chapter.number}">
      <span class="chapter-number">{chapter.number}</span>
      <h2 class="grow">{chapter.title}</h2>
      if chapter.retakes > 0 {
        <span class="badge warning">{chapter.retakes.with_noun("retake", "retakes")}</span>
      }
      <span class="chapter-progress">
        <small>"{chapter.recorded} of {chapter.lines} recorded"</small>
        <progress
          aria-hidden="true"
          value={chapter.recorded}
          max={max(chapter.lines, 1)}
        ></progress>
      </span>
    </a>
  </li>
}

view NoBook(allowed: [Action]) {
  <div class="empty">
    <Icon name={icons.book_open}/>
    <h1>"There's no book yet"</h1>
    if allowed.has(:load_sample) {
      <p>"The sample is a walking memoir with twelve awkward names, and it's half recorded."</p>
      <button
        class="primary"
        on.click={
          await Server.sample.load()
          toasts.show("The book is loaded. Next, invite the team from People.", kind: :success)
        }
      >
        "Load the sample book"
      </button>
    } else {
      <p>"It will be here once it has been added."</p>
    }
    if allowed.has(:edit_book) { <a class="button" href="/chapters/edit">"Enter your own"</a> }
  </div>
}
