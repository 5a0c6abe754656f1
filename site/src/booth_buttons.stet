// The narrator's buttons, for marking lines as recorded.
import calls { Seen }
import icons { Icon }
import widgets/toasts
import ../../src/booth
import ../../src/chapters { ScriptLine }

// A retake leaves the screen once it's marked, so this has to outlast its row.
action offer_undo(marked: List<ScriptLine>) {
  restart if running

  notice = "Marked {marked.size.with_noun("line", "lines")} as recorded."

  // allow(unchecked-edit): these are the lines as they were marked, and no refresh changes them.
  if await toasts.show_with_button(notice, "Undo") { await Server.booth.undo(Seen.of(marked)) }
}

// Marks several lines at once. The children are its label.
pub view RecordButton(lines: List<ScriptLine>, children: view(), ...button) {
  live decision = calls.deciding_on(lines)

  <button on.click={offer_undo(await Server.booth.record(@decision.seen))} ...>
    <Icon name={icons.check}/>
    children()
  </button>
}

pub view RecordLineButton(line: ScriptLine) {
  live label = if line.progress is :retake { "Mark retaken" } else { "Mark recorded" }

  <RecordButton lines={[line]} aria-label="{@label}: {line.name} on page {line.page}">
    {@label}
  </RecordButton>
}

pub view UndoButton(line: ScriptLine) {
  live lines: List<ScriptLine> = [line]
  live decision = calls.deciding_on(@lines)

  <button
    class="ghost"
    aria-label="Undo: {line.name} on page {line.page}"
    on.click={await Server.booth.undo(@decision.seen)}
  >
    <Icon name={icons.undo_2}/>
    "Undo"
  </button>
}
