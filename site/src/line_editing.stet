// The producer's and the admin's controls on a chapter's screen.
import icons { Icon }
import widgets/dialog
import ../../src/chapters { ScriptLine }
import ../../src/manuscript
import ../../src/names
import ./layout { Field }

pub view NewLineForm(chapter: Int) {
  live entries = Server.names.list()

  <details class="card">
    <summary>"Add a line to this chapter"</summary>
    <form
      key={chapter}
      on.submit={
        await Server.manuscript.add_line(chapter, form)
        form.reset()
      }
    >
      <div>
        <label>
          "Name"
          <select name="place_id" required>
            <option value="">"Choose a name"</option>
            for entry in (@entries else []).sorted_by(it => it.name) {
              <option value={entry.id}>{entry.name}</option>
            }
          </select>
        </label>
      </div>
      <Field label="Page" name="page" inputmode="numeric" required/>
      <div>
        <label>"The sentence that mentions it" <textarea name="text" required></textarea></label>
      </div>
      <button class="primary">"Add line"</button>
    </form>
  </details>
}

pub view RemoveLineButton(line: ScriptLine) {
  <button
    class="ghost icon"
    aria-label="Remove: {line.name} on page {line.page}"
    on.click={
      if await dialog.confirm(
        "Remove this line?",
        detail: line.text,
        accept: "Remove",
        is_destructive: true,
      ) {
        await Server.manuscript.remove_line(line.id)
      }
    }
  >
    <Icon name={icons.trash_2}/>
  </button>
}
