// Where a producer or an admin pastes a chapter's text, or revises it.
import icons { Icon }
import router
import widgets/toasts
import ../../src/previews { Preview }
import ../../src/texts
import ./preview_dialog { PreviewDialog }
import ./previewing { Outcome, Previewed }
import ./shell { Shell }

view TextScreen(number: Int) at "/chapters/{number}/text" in Shell {
  live saved = await Server.texts.open(number)
  var asking: Previewed? = none

  // The field follows the saved text until it's typed in or previewed. This is its revision then.
  var began_from: Int? = none

  fn begin() { @began_from = @began_from else @saved.revision }

  // Unlike a name's, a text's preview is shown even if it lists no line.
  fn preview(text: Text) {
    begin()
    @asking = await previewing.preview(:text(number, text))
  }

  fn show(outcome: Outcome) {
    match outcome {
      :to_confirm(previewed) => @asking = previewed
      :saved => {
        toasts.show("The text is saved.", kind: :success)
        router.push("/chapters/{number}")
      }
    }
  }

  <title>"Text of chapter {number}"</title>
  <a class="back-link" href="/chapters/{number}"><Icon name={icons.arrow_left}/>"Its lines"</a>
  <hgroup>
    <h1>"{number}. {@saved.title}"</h1>
    <p>
      "Begin each page, including the first, with a marker such as [p. 93]. The lines are found from the text, and you'll see them before it's saved."
    </p>
  </hgroup>
  <form class="chapter-text" key={number} on.submit={await preview(form)}>
    <div>
      <label>
        "The chapter's text"
        <textarea name="text" value={@saved.text} on.input={begin()} required></textarea>
      </label>
    </div>
    <footer><button class="primary">"Preview"</button></footer>
  </form>
  if @asking is some(shown) {
    <PreviewDialog
      title="Save this text?"
      shown={shown}
      on.save={show(await previewing.confirm(shown))}
      on.cancel={@asking = none}
    >
      if shown.preview.revisions.first() != @began_from and shown.change.typed() != @saved.text {
        <p class="alert warning">
          "Someone else has changed this chapter's text since you began. Saving puts yours in its place."
        </p>
      }
      <p class="preview-counts">{counts(shown.preview)}</p>
    </PreviewDialog>
  }
}

fn counts(preview: Preview) -> Text {
  Preview { kept, added, removed, left_on_tape, .. } = preview
  others = [(added.size, "new"), (removed.size, "removed"), (left_on_tape.size, "left on tape")]
  "{kept.with_commas()} kept"
    + others
      .filter(it => it.0 > 0)
      .map(((count, what)) => ", {count.with_commas()} {what}")
      .join("")
}
