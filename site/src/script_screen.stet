// One chapter's lines, in the order that they're read.
import icons { Icon }
import ../../src/account
import ../../src/chapters { ScriptLine }
import ../../src/takes { Progress }
import ./booth_buttons { OffTapeButton, RecordButton, RecordLineButton, UndoButton }
import ./line_editing { NewLineForm, RemoveLineButton }
import ./line_row { LineRow }
import ./shell { Shell }

view ScriptScreen(number: Int) at "/chapters/{number}" in Shell {
  live me = await Server.account.me()
  live script = await Server.chapters.script(number)
  var first_shown = @script.lines
  live summary = @script.summary
  live unrecorded = @script.lines.filter(line => line.progress is :to_record)
  live may_record = @me.allowed.has(:record)
  live may_edit = @me.allowed.has(:edit_book)
  live may_type_lines = @may_edit and not @script.has_text

  <title>"Chapter {number}"</title>
  <a class="back-link" href="/chapters"><Icon name={icons.arrow_left}/>"All chapters"</a>
  <header>
    <hgroup>
      <h1>"{number}. {@summary.title}"</h1>
      <p>"{@summary.recorded} of {@summary.lines.with_noun("line", "lines")} recorded"</p>
    </hgroup>
    if @may_record and @unrecorded.size > 1 {
      <RecordButton
        lines={@unrecorded}
        first_shown={@first_shown}
        matched={@script.matched}
        class="primary"
      >
        "Mark {@unrecorded.size} lines recorded"
      </RecordButton>
    }
    if @may_edit {
      <a class="button" href="/chapters/{number}/text">
        <Icon name={icons.file_text}/>
        if @script.has_text { "Revise the text" } else { "Paste the text" }
      </a>
    }
  </header>
  if @script.lines.is_empty() {
    <p class="empty">"This chapter has no place names in it."</p>
  }
  <ol class="script">
    for line in @script.lines {
      <LineRow line={line} has_text={@script.has_text}>
        <ProgressMark progress={line.progress}/>
        if @may_record { <LineButtons line={line} matched={@script.matched}/> }
        if @may_type_lines and line.progress is :to_record { <RemoveLineButton line={line}/> }
      </LineRow>
    }
  </ol>
  if @may_type_lines { <NewLineForm chapter={number}/> }
}

view LineButtons(line: ScriptLine, matched: Set<Text>) {
  if line.is_dropped {
    <OffTapeButton line={line}/>
  } else if line.progress is :to_record | :retake {
    <RecordLineButton line={line} matched={matched}/>
  } else if line.can_undo {
    <UndoButton line={line}/>
  }
}

view ProgressMark(progress: Progress) {
  match progress {
    :to_record => <span class="status">"To record"</span>
    :provisional => <span class="status primary">"Recorded"</span>
    :good => <span class="status success">"Matches"</span>
    :retake => <span class="status warning">"Needs a retake"</span>
  }
}
