// The program can't know when a line was read, so the narrator is asked how.
import locale
import widgets/dialog
import ../../src/booth { Readings }
import ../../src/chapters { ScriptLine }
import ./parts { Spoken }

// A name to ask about. `line` is one of its lines in the press, and `pages` has all of their pages.
pub data Doubt { line: ScriptLine, pages: List<Int>, has_changed: Bool }

// Gives the names that a press has to ask about, newest approval first.
//
// The screen refreshes by itself, perhaps after a line has been read aloud, so those include any
// with a line that isn't as it was first shown. `calls.deciding_on` won't do for that: it forgets a
// change after ten minutes, and takes the narrator's mark on another row for someone else's.
pub fn doubts(lines: [ScriptLine], first_shown: [ScriptLine], matched: Set<Text>) -> List<Doubt> {
  var by_name = Map<Text, Doubt>()
  for line in lines {
    edit doubt = by_name.get_or_insert(line.name, Doubt { line, pages: [], has_changed: false })
    if doubt.pages.last() != line.page { doubt.pages.push(line.page) }
    is_as_shown = first_shown.any(
      shown => shown.id == line.id and (shown.say, shown.since) == (line.say, line.since)
    )
    if not is_as_shown { doubt.has_changed = true }
  }

  by_name.values()
    .filter(it => it.has_changed or (it.line.say is not none and not matched.has(it.line.name)))
    .sorted_by(it => it.line.since else Moment.epoch())
    .reversed()
}

pub view HowWasItRead(doubts: [Doubt], on.answer: Readings, on.cancel) {
  var answers = Readings()

  <dialog.AlertDialog class="how-read" aria-labelledby="how-read" on.close={on.cancel()}>
    <form on.submit={await on.answer(@answers)}>
      <h2 id="how-read">"Is this how you read it?"</h2>
      <ul>
        for doubt in doubts key doubt.line.name {
          <DoubtRow doubt={doubt} answers={edit @answers}/>
        }
      </ul>
      <footer>
        <button type="button" on.click={on.cancel()}>"Cancel"</button>
        <button class="primary" disabled={@answers.size < doubts.size}>"Save"</button>
      </footer>
    </form>
  </dialog.AlertDialog>
}

view DoubtRow(doubt: Doubt, edit answers: Readings) {
  live name = doubt.line.name
  live pages = locale.list(doubt.pages.map(page => "{page}"))

  <li>
    <p>
      <strong class="place-name">{@name}</strong>
      if doubt.line.say is some(say) { " " <Spoken pronunciation={say}/> }
    </p>
    <p class="muted">
      if doubt.line.since is some(since) {
        "Approved {locale.moment_date(since)}. "
      } else {
        "No approved pronunciation yet. "
      }
      if doubt.pages.size == 1 { "Page {@pages}." } else { "Pages {@pages}." }
    </p>
    if doubt.has_changed {
      <p><strong>"This has changed since you opened the screen."</strong></p>
    }
    <div class="row" role="group" aria-label={@name}>
      <button
        type="button"
        aria-pressed={@answers.get(@name) == :yes}
        on.click={@answers[@name] = :yes}
      >
        "Yes"
      </button>
      // With nothing in force there'd be no retake, so a line that wasn't read would pass as
      // recorded.
      if doubt.line.say is not none {
        <button
          type="button"
          aria-pressed={@answers.get(@name) == :not_sure}
          on.click={@answers[@name] = :not_sure}
        >
          "No, or not sure"
        </button>
      }
    </div>
  </li>
}
