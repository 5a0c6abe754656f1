// The narrator's buttons, for marking lines as recorded.
import calls { Seen }
import icons { Icon }
import widgets/dialog
import widgets/toasts
import ../../src/booth { Answers }
import ../../src/chapters { ScriptLine }
import ./booth_question { Doubt, HowWasItRead }

// A retake leaves the screen once it's marked, so this has to outlast its row.
action offer_undo(marked: List<ScriptLine>) {
  restart if running

  var notice = "Marked {marked.size.with_noun("line", "lines")} as recorded."
  retakes = marked.count(line => line.progress is :retake)
  if retakes > 0 {
    notice.add(" {retakes.with_noun("needs a retake", "need retakes")}.")
  }

  // allow(unchecked-edit): these are the lines as they were marked, and no refresh changes them.
  if await toasts.show_with_button(notice, "Undo") { await Server.booth.undo(Seen.of(marked)) }
}

fn mark(lines: List<ScriptLine>, answers: Answers) {
  // allow(unchecked-edit): these are the lines that were on the screen, and were asked about.
  offer_undo(await Server.booth.record(Seen.of(lines), answers))
}

// The lines as they were when a button was pressed, since the answers cover nothing that came
// later.
data Press { lines: List<ScriptLine>, doubts: List<Doubt> }

// Marks several lines of one chapter at once. The children are its label.
pub view RecordButton(
  lines: List<ScriptLine>,
  first_shown: List<ScriptLine>,
  matched: Set<Text>,
  children: view(),
  ...button,
) {
  var asking: Press? = none

  <button
    on.click={
      doubts = booth_question.doubts(lines, first_shown, matched)
      if doubts.is_empty() {
        await mark(lines, Answers())
      } else {
        @asking = Press { lines, doubts }
      }
    }
    ...
  >
    <Icon name={icons.check}/>
    children()
  </button>
  if @asking is some(press) {
    <HowWasItRead
      doubts={press.doubts}
      on.answer={
        await mark(press.lines, value)
        if @asking == press { @asking = none }
      }
      on.cancel={@asking = none}
    />
  }
}

pub view RecordLineButton(line: ScriptLine, matched: Set<Text>) {
  var first_shown: List<ScriptLine> = [line]
  live label = if line.progress is :retake { "Mark retaken" } else { "Mark recorded" }

  <RecordButton
    lines={[line]}
    first_shown={@first_shown}
    matched={matched}
    aria-label="{@label}: {line.name} on page {line.page}"
  >
    {@label}
  </RecordButton>
}

pub view UndoButton(line: ScriptLine) {
  live lines: List<ScriptLine> = [line]
  live decision = calls.deciding_on(@lines)

  <button
    class="ghost"
    aria-label="Undo: {line.name} on page {line.page}"
    on.click={await Server.booth.undo(@decision.seen)}
  >
    <Icon name={icons.undo_2}/>
    "Undo"
  </button>
}

// This is the only choice for a line that's no longer in the text.
pub view OffTapeButton(line: ScriptLine) {
  live decision = calls.deciding_on(line)

  <button
    aria-label="Off the tape: {line.name} on page {line.page}"
    on.click={
      if await dialog.confirm(
        "Is this line off the tape?",
        detail: line.text,
        accept: "Yes, remove it",
        is_destructive: true,
      ) {
        await Server.booth.confirm_off_tape(@decision.seen)
      }
    }
  >
    <Icon name={icons.scissors}/>
    "Off the tape"
  </button>
}
