// What an unsent edit began from. A draft holds only the answers that she changed, so it has to
// open over the same version of the request each time, or another edit would get in among them.
import calls { CallError, Seen }
import drafts
import ./unsent

type Start =
  | version(Int)
  // An earlier release didn't record it, so its draft opens over whichever version is the latest.
  | unrecorded(opened_over: Int)

// A draft can't hold anything but her answers, so its name is what records the start. Phones
// already have drafts under these names.
fn Start.draft_name(self) -> Text {
  match self {
    :version(number) => "answers {number}"
    :unrecorded(_) => "answers"
  }
}

// Gives the start of the draft that this phone holds, or else that of a new edit.
fn find(latest: Int) -> Start {
  var starts = List.filled_by(latest + 1, number => Start.version(number)).reversed()
  starts.push(:unrecorded(latest))
  starts.first_where(start => drafts.exists(start.draft_name())) else :version(latest)
}

const was_edited = "You've edited this request elsewhere since you began, so nothing was saved. Send again to use these answers."

// `latest` is the request's newest version.
pub helper edit_start(latest: Int) {
  var start = find(latest)
  var warned_of: Int? = none

  // If her draft turns out to have arrived, she goes on from that.
  task start_again {
    run while not unsent.is_in_doubt

    @start = find(latest)
    @warned_of = none
  }

  pub live draft_name = @start.draft_name()

  // The version that has the answers which she didn't change.
  pub live version = match @start {
    :version(number) | :unrecorded(number) => number
  }

  // The version that a Send may replace. If the start is unrecorded, she may not know of any edit.
  live known = @warned_of else if @start is :version(number) { number } else { 0 }

  // allow(unchecked-edit): no refresh changes this, until she has been warned.
  pub live seen = Seen.of(@known)

  // Stops just one Send, if its refusal was for an edit that she made elsewhere.
  pub fn warn_if_overtaken(refusal: CallError) {
    if refusal.code != "changed_elsewhere" or @known == latest { return }
    @warned_of = latest
    fail calls.invalid(was_edited)
  }
}
