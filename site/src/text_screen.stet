// Where a producer or an admin pastes a chapter's text, or revises it.
import calls { Seen }
import icons { Icon }
import router
import widgets/toasts
import ../../src/previews { Preview }
import ../../src/texts
import ./preview_dialog { PreviewDialog }
import ./shell { Shell }

data Proposed { text: Text, preview: Preview, is_again: Bool }

view TextScreen(number: Int) at "/chapters/{number}/text" in Shell {
  live saved = await Server.texts.open(number)
  var proposed: Proposed? = none

  // The field follows the saved text until it's typed in or previewed. This is its revision then.
  var began_from: Int? = none

  fn begin() { @began_from = @began_from else @saved.revision }

  fn propose(text: Text, is_again: Bool) {
    begin()
    preview = await Server.texts.preview(number, text)
    @proposed = Proposed { text, preview, is_again }
  }

  fn save(shown: Proposed) {
    // allow(unchecked-edit): this is the preview that's on the screen, and no refresh changes it.
    await Server.texts.save(number, shown.text, Seen.of(shown.preview.stamp)) catch error {
      if error.code != "changed_elsewhere" { fail error }
      return await propose(shown.text, is_again: true)
    }

    toasts.show("The text is saved.", kind: :success)
    router.push("/chapters/{number}")
  }

  <title>"Text of chapter {number}"</title>
  <a class="back-link" href="/chapters/{number}"><Icon name={icons.arrow_left}/>"Its lines"</a>
  <hgroup>
    <h1>"{number}. {@saved.title}"</h1>
    <p>
      "Begin each page, including the first, with a marker such as [p. 93]. The lines are found from the text, and you'll see them before it's saved."
    </p>
  </hgroup>
  <form class="chapter-text" key={number} on.submit={await propose(form, is_again: false)}>
    <div>
      <label>
        "The chapter's text"
        <textarea name="text" value={@saved.text} on.input={begin()} required></textarea>
      </label>
    </div>
    <footer><button class="primary">"Preview"</button></footer>
  </form>
  if @proposed is some(shown) {
    <PreviewDialog
      title="Save this text?"
      preview={shown.preview}
      is_again={shown.is_again}
      on.save={await save(shown)}
      on.cancel={@proposed = none}
    >
      if shown.preview.revisions.first() != @began_from and shown.text != @saved.text {
        <p class="alert warning">
          "Someone else has changed this chapter's text since you began. Saving puts yours in its place."
        </p>
      }
      <p class="preview-counts">{counts(shown.preview)}</p>
    </PreviewDialog>
  }
}

fn counts(preview: Preview) -> Text {
  Preview { kept, added, removed, left_on_tape, .. } = preview
  others = [(added.size, "new"), (removed.size, "removed"), (left_on_tape.size, "left on tape")]
  "{kept.with_commas()} kept"
    + others
      .filter(it => it.0 > 0)
      .map(((count, what)) => ", {count.with_commas()} {what}")
      .join("")
}
