// The narrator's buttons, for marking lines as recorded.
import calls
import icons { Icon }
import ../../src/booth
import ../../src/chapters { ScriptLine }

// Marks several lines at once. The children are its label.
pub view RecordButton(lines: List<ScriptLine>, children: view(), ...button) {
  live decision = calls.deciding_on(lines)

  <button on.click={await Server.booth.record(@decision.seen)} ...>
    <Icon name={icons.check}/>
    children()
  </button>
}

pub view RecordLineButton(line: ScriptLine) {
  live label = if line.progress is :retake { "Mark retaken" } else { "Mark recorded" }

  <RecordButton lines={[line]} aria-label="{@label}: {line.name} on page {line.page}">
    {@label}
  </RecordButton>
}

pub view UndoButton(line: ScriptLine) {
  live decision = calls.deciding_on(line)

  <button
    class="ghost"
    aria-label="Undo: {line.name} on page {line.page}"
    on.click={await Server.booth.undo(@decision.seen)}
  >
    <Icon name={icons.undo_2}/>
    "Undo"
  </button>
}
