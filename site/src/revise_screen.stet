// Editing a request asks the same questions as making one, with the earlier answers filled in.
import calls
import drafts
import editing { Draft }
import router
import widgets/dialog
import ../../src/revisions { Response }
import ../../src/reviews { Case }
import ./ask_screens { Roadside }
import ./questions { Question, Step }

view ReviseScreen(id: Text, step: Step = :sounds) at "/requests/{id}/edit" in Roadside {
  live revision = await Server.revisions.begin(id)
  var draft = Draft.of(@revision.answers)
  live decision = calls.deciding_on(@revision.response)
  live shown = questions.reachable(step, @draft)

  <title>{@revision.prompt.choice.name}</title>
  <form
    class="interview"
    edits={edit @draft}
    key={id}
    on.submit={
      if @shown.next() is some(next) { return questions.go_to(next) }

      // Only a change is kept as a draft, and she may be sending a returned request again as it
      // was. A space at the end changes nothing for the server.
      if not drafts.exists("answers") { @draft.sounds.set("{@draft.sounds.text()} ") }
      await Server.revisions.save(id, @decision.seen, form)
      router.replace("/requests/{id}")
    }
  >
    <Question step={@shown} prompt={@revision.prompt} draft={edit @draft}>
      if @shown is :sounds | :confirm { <ResponseNotice response={@revision.response}/> }
    </Question>
    <drafts.Autosave name="answers"/>
  </form>
}

view ResponseNotice(response: Response) {
  match response {
    :awaited => {}
    :author_approved => <p class="notice">
      "The author has approved this. Any change clears that approval."
    </p>
    :returned(objection) => <p class="notice">
      "Returned: {objection.reason.label}. {objection.note}"
    </p>
  }
}

// What a researcher can do with a request of her own that's still open.
pub view OwnerButtons(case: Case) {
  live decision = calls.deciding_on(case.proposal)

  <div class="roadside stack owner-buttons">
    <a class="button primary" href="/requests/{case.id}/edit">
      if case.status is :returned { "Fix and send again" } else { "Edit" }
    </a>
    <button
      on.click={
        if await dialog.confirm(
          "Withdraw this request?",
          accept: "Yes, withdraw it",
          decline: "Keep it",
          is_destructive: true,
        ) {
          await Server.revisions.withdraw(case.id, @decision.seen)
        }
      }
    >
      "Withdraw"
    </button>
  </div>
}
