// The narrator's first screen names the chapters that need retakes.
import icons { Icon }
import locale
import ../../src/account
import ../../src/chapters { Script }
import ./booth_buttons { OffTapeButton, RecordButton, RecordLineButton }
import ./line_row { LineRow }
import ./shell { Shell }

view RetakesScreen() at "/retakes" in Shell {
  live me = await Server.account.me()
  live scripts = await Server.chapters.retakes()
  live total = @scripts.sum(script => script.lines.size)

  <title>"Retakes"</title>
  if @scripts.is_empty() {
    <div class="empty">
      <Icon name={icons.circle_check}/>
      <h1>"No chapter needs a retake"</h1>
      <p>
        "When a pronunciation is approved, any line that's recorded another way will be listed here."
      </p>
      <a class="button" href="/names">"See the pronunciation list"</a>
    </div>
  } else {
    <hgroup>
      <h1>{headline(@scripts)}</h1>
      <p>
        "{@total.with_noun("line", "lines")} to record again, with the approved pronunciation under each."
      </p>
    </hgroup>
    for script in @scripts key script.summary.number {
      <ChapterRetakes script={script} may_record={@me.allowed.has(:record)}/>
    }
  }
}

fn headline(scripts: [Script]) -> Text {
  numbers = locale.list(scripts.map(script => "{script.summary.number}"))
  if scripts.size == 1 {
    "Chapter {numbers} needs retakes"
  } else {
    "Chapters {numbers} need retakes"
  }
}

view ChapterRetakes(script: Script, may_record: Bool) {
  live to_mark = script.lines.filter(line => not line.is_dropped)
  var first_shown = @to_mark
  live number = script.summary.number

  <article class="card retakes">
    <div class="row">
      <h2><a href="/chapters/{@number}">"{@number}. {script.summary.title}"</a></h2>
      <span class="badge warning">{script.lines.size.with_noun("line", "lines")}</span>
      if may_record and @to_mark.size > 1 {
        <RecordButton
          lines={@to_mark}
          first_shown={@first_shown}
          matched={script.matched}
          class="end ghost"
          aria-label="Mark all retaken in chapter {@number}"
        >
          "Mark all retaken"
        </RecordButton>
      }
    </div>
    <ol class="script">
      for line in script.lines {
        <LineRow line={line} has_text={script.has_text}>
          if may_record and line.is_dropped {
            <OffTapeButton line={line}/>
          } else if may_record {
            <RecordLineButton line={line} matched={script.matched}/>
          }
        </LineRow>
      }
    </ol>
  </article>
}
