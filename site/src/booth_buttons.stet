// The narrator's buttons, for marking lines as recorded.
import calls { Seen }
import icons { Icon }
import widgets/dialog
import widgets/toasts
import ../../src/booth
import ../../src/chapters { ScriptLine }

// A retake leaves the screen once it's marked, so this has to outlast its row.
action offer_undo(marked: List<ScriptLine>) {
  restart if running

  notice = "Marked {marked.size.with_noun("line", "lines")} as recorded."

  // allow(unchecked-edit): these are the lines as they were marked, and no refresh changes them.
  if await toasts.show_with_button(notice, "Undo") { await Server.booth.undo(Seen.of(marked)) }
}

// The screen refreshes by itself, perhaps after a line has been read aloud. So the narrator is
// asked about any line that isn't as it was first shown. `calls.deciding_on` won't do here: it
// forgets a change after ten minutes, and takes the narrator's mark on another row for someone
// else's.
fn mark(lines: List<ScriptLine>, first_shown: List<ScriptLine>) {
  changed = lines.filter(
    line => not first_shown.any(shown => shown.id == line.id and shown.say == line.say)
  )

  is_sure = changed.is_empty()
    or await dialog.confirm(
      "This has changed since you opened the screen. Is it how you read it?",
      detail: changed.map(describe).join(" "),
      accept: "Yes, that's how I read it",
      decline: "Not yet",
    )

  // allow(unchecked-edit): these are the lines that were on the screen, and were asked about.
  if is_sure { offer_undo(await Server.booth.record(Seen.of(lines))) }
}

fn describe(line: ScriptLine) -> Text {
  "{line.name} on page {line.page}: {line.say?.text() else "no approved pronunciation yet"}."
}

// Marks several lines at once. The children are its label.
pub view RecordButton(
  lines: List<ScriptLine>,
  first_shown: List<ScriptLine>,
  children: view(),
  ...button,
) {
  <button on.click={await mark(lines, first_shown)} ...>
    <Icon name={icons.check}/>
    children()
  </button>
}

pub view RecordLineButton(line: ScriptLine) {
  var first_shown: List<ScriptLine> = [line]
  live label = if line.progress is :retake { "Mark retaken" } else { "Mark recorded" }

  <RecordButton
    lines={[line]}
    first_shown={@first_shown}
    aria-label="{@label}: {line.name} on page {line.page}"
  >
    {@label}
  </RecordButton>
}

pub view UndoButton(line: ScriptLine) {
  live lines: List<ScriptLine> = [line]
  live decision = calls.deciding_on(@lines)

  <button
    class="ghost"
    aria-label="Undo: {line.name} on page {line.page}"
    on.click={await Server.booth.undo(@decision.seen)}
  >
    <Icon name={icons.undo_2}/>
    "Undo"
  </button>
}
