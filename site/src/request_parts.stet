// The pieces that show where a request has got to.
import widgets/relative_time { RelativeTime }
import ../../src/requests { Happening, Status }

table tone(status: Status) -> Literal {
  :with_author   => "hue-1"
  :with_producer => "hue-3"
  :approved      => "success"
  :returned      => "warning"
  :withdrawn     => "muted"
}

pub view StatusBadge(status: Status) { <span class="badge {tone(status)}">{status.label}</span> }

// Says why a request was returned, if that's the last thing that happened to it.
pub view LatestObjection(history: [Happening]) {
  if history.last() is some(latest) and latest.act is :returned(objection) {
    <div class="objection">
      <p>"{latest.person} returned this"</p>
      <strong>{objection.reason.label}</strong>
      if not objection.note.is_blank() { <p>"“{objection.note.trim()}”"</p> }
    </div>
  }
}

pub view History(history: [Happening]) {
  <ol class="history">
    for i, happening in history key i {
      <li>
        <p>{describe(happening)}</p>
        <small class="muted"><RelativeTime at={happening.at} is_past={true}/></small>
      </li>
    }
  </ol>
}

fn describe(happening: Happening) -> Text {
  what = match happening.act {
    :sent(proposal) => "sent {proposal.pronunciation.text()}, told by {proposal.source}"
    :edited(proposal) => "changed it to {proposal.pronunciation.text()}, told by {proposal.source}. Any approval was cleared"
    :gave_first_approval => "approved it as the author"
    :gave_final_approval => "gave final approval"
    :returned(objection) => "returned it: {objection.reason.label}. {objection.note}"
    :withdrew => "withdrew it"
  }

  "{happening.person} {what.trim()}"
}
