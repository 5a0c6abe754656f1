// The narrator's buttons, for marking lines as recorded.
import calls { Seen }
import icons { Icon }
import widgets/dialog
import widgets/toasts
import ../../src/booth { Readings }
import ../../src/chapters { ScriptLine }
import ./booth_question { Doubt, HowWasItRead }

// The lines of the latest press, as they were saved, and how many presses there have been.
var marked: List<ScriptLine> = []
var presses = 0

// A retake leaves the screen once it's marked, so this has to outlast its row. It's a task, since
// an action that waits before a save makes leaving warn that the change may be lost.
task offer_undo {
  run while @presses > 0
  restart on @presses

  var notice = "Marked {@marked.size.with_noun("line", "lines")} as recorded."
  retakes = @marked.count(line => line.progress is :retake)
  if retakes > 0 {
    notice.add(" {retakes.with_noun("needs a retake", "need retakes")}.")
  }

  if await toasts.show_with_button(notice, "Undo") { undo(@marked) }
}

action undo(lines: List<ScriptLine>) {
  overlap if running

  // allow(unchecked-edit): these are the lines as they were marked, and no refresh changes them.
  await Server.booth.undo(Seen.of(lines))
}

fn mark(lines: List<ScriptLine>, answers: Readings) {
  // allow(unchecked-edit): these are the lines that were on the screen, and were asked about.
  @marked = await Server.booth.record(Seen.of(lines), answers)
  @presses += 1
}

// The lines as they were when a button was pressed, since the answers cover nothing that came
// later.
data Press { lines: List<ScriptLine>, doubts: List<Doubt> }

// Marks several lines of one chapter at once. The children are its label.
pub view RecordButton(
  lines: List<ScriptLine>,
  first_shown: List<ScriptLine>,
  matched: Set<Text>,
  children: view(),
  ...button,
) {
  var asking: Press? = none

  <button
    on.click={
      doubts = booth_question.doubts(lines, first_shown, matched)
      if doubts.is_empty() {
        await mark(lines, Readings())
      } else {
        @asking = Press { lines, doubts }
      }
    }
    ...
  >
    <Icon name={icons.check}/>
    children()
  </button>
  if @asking is some(press) {
    <HowWasItRead
      doubts={press.doubts}
      on.answer={
        await mark(press.lines, value)
        if @asking == press { @asking = none }
      }
      on.cancel={@asking = none}
    />
  }
}

pub view RecordLineButton(line: ScriptLine, matched: Set<Text>) {
  var first_shown: List<ScriptLine> = [line]
  live label = if line.progress is :retake { "Mark retaken" } else { "Mark recorded" }

  <RecordButton
    lines={[line]}
    first_shown={@first_shown}
    matched={matched}
    aria-label="{@label}: {line.name} on page {line.page}"
  >
    {@label}
  </RecordButton>
}

pub view UndoButton(line: ScriptLine) {
  live lines: List<ScriptLine> = [line]
  live decision = calls.deciding_on(@lines)

  <button
    class="ghost"
    aria-label="Undo: {line.name} on page {line.page}"
    on.click={await Server.booth.undo(@decision.seen)}
  >
    <Icon name={icons.undo_2}/>
    "Undo"
  </button>
}

// This is the only choice for a line that's no longer in the text.
pub view OffTapeButton(line: ScriptLine) {
  live decision = calls.deciding_on(line)

  <button
    aria-label="Off the tape: {line.name} on page {line.page}"
    on.click={
      if await dialog.confirm(
        "Is this line off the tape?",
        detail: line.text,
        accept: "Yes, remove it",
        is_destructive: true,
      ) {
        await Server.booth.confirm_off_tape(@decision.seen)
      }
    }
  >
    <Icon name={icons.scissors}/>
    "Off the tape"
  </button>
}
