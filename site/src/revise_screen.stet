// Editing a request asks the same questions as making one, with the earlier answers filled in.
import calls { Seen }
import drafts
import editing { Draft }
import router
import widgets/dialog
import ../../src/revisions { Response }
import ../../src/reviews { Case }
import ./ask_screens { Roadside }
import ./questions { Question, Step }
import ./unsent

const was_edited = "You've edited this request elsewhere since you began, so nothing was saved. Send again to use these answers."

// A draft holds only the answers that she changed. So its name says which version of the request
// has the rest, and an edit from elsewhere can't get in among them. `known` is the newest version
// that she has seen or been told of.
data Start { draft_name: Text, version: Int, known: Int }

fn start(latest: Int) -> Start {
  for version in reverse 0..=latest {
    draft_name = "answers {version}"
    if drafts.exists(draft_name) { return Start { draft_name, version, known: version } }
  }

  // An earlier release's draft doesn't say, so she may not know of any edit.
  if drafts.exists("answers") {
    return Start { draft_name: "answers", version: latest, known: 0 }
  }

  Start { draft_name: "answers {latest}", version: latest, known: latest }
}

view ReviseScreen(id: Text, step: Step = :sounds) at "/requests/{id}/edit" in Roadside {
  live revision = await Server.revisions.begin(id)
  live latest = @revision.versions.size - 1
  var began = start(@latest)
  live decision = calls.deciding_on(@revision.response)

  // allow(unchecked-edit): a version never changes, and a Send says which one it replaces.
  var draft = Draft.of(@revision.versions[@began.version])
  live shown = questions.reachable(step, @draft)

  // If her draft turns out to have arrived, she goes on from that.
  task start_again {
    run while not unsent.is_in_doubt

    @began = start(@latest)
  }

  <title>{@revision.prompt.choice.name}</title>
  <form
    class="interview"
    edits={edit @draft}
    key={id}
    on.submit={
      if @shown.next() is some(next) { return questions.go_to(next) }

      // Only a change is kept as a draft, and she may be sending a returned request again as it
      // was. A space at the end changes nothing for the server.
      if not drafts.exists(@began.draft_name) { @draft.sounds.set("{@draft.sounds.text()} ") }

      // allow(unchecked-edit): no refresh changes this, until she has been told.
      version = Seen.of(@began.known)
      await Server.revisions.save(id, @decision.seen, version, form) catch error {
        if error.code != "changed_elsewhere" or @began.known == @latest { fail error }
        @began.known = @latest
        fail calls.invalid(was_edited)
      }

      router.replace("/requests/{id}")
    }
  >
    <Question step={@shown} prompt={@revision.prompt} draft={edit @draft}>
      if @shown is :sounds | :confirm { <ResponseNotice response={@revision.response}/> }
    </Question>
    <drafts.Autosave name={@began.draft_name}/>
  </form>
}

view ResponseNotice(response: Response) {
  match response {
    :awaited => {}
    :author_approved => <p class="notice">
      "The author has approved this. Any change clears that approval."
    </p>
    :returned(objection) => <p class="notice">
      "Returned: {objection.reason.label}. {objection.note}"
    </p>
  }
}

// What a researcher can do with a request of her own that's still open.
pub view OwnerButtons(case: Case) {
  live decision = calls.deciding_on(case.proposal)

  <div class="roadside stack owner-buttons">
    <a class="button primary" href="/requests/{case.id}/edit">
      if case.status is :returned { "Fix and send again" } else { "Edit" }
    </a>
    <button
      on.click={
        if await dialog.confirm(
          "Withdraw this request?",
          accept: "Yes, withdraw it",
          decline: "Keep it",
          is_destructive: true,
        ) {
          await Server.revisions.withdraw(case.id, @decision.seen)
        }
      }
    >
      "Withdraw"
    </button>
  </div>
}
