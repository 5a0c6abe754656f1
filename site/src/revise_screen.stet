// Editing a request asks the same questions as making one, with the earlier answers filled in.
import calls
import drafts
import editing { Draft }
import router
import ../../src/revisions { Response }
import ./ask_screens { Roadside }
import ./edit_start { edit_start }
import ./questions { Question, Step }

view ReviseScreen(id: Text, step: Step = :sounds) at "/requests/{id}/edit" in Roadside {
  live revision = await Server.revisions.begin(id)
  live start = edit_start(@revision.versions.size - 1)
  live decision = calls.deciding_on(@revision.response)

  // allow(unchecked-edit): a version never changes, and a Send says which one it replaces.
  var draft = Draft.of(@revision.versions[@start.version])
  live shown = questions.reachable(step, @draft)

  // The phone keeps a draft only once something has changed, but a returned request may be sent
  // again as it was, and that Send may fail. A space at the end changes nothing for the server.
  fn keep_on_phone() {
    if not drafts.exists(@start.draft_name) { @draft.sounds.set("{@draft.sounds.text()} ") }
  }

  <title>{@revision.prompt.choice.name}</title>
  <form
    class="interview"
    edits={edit @draft}
    key={id}
    on.submit={
      if @shown.next() is some(next) { return questions.go_to(next) }
      keep_on_phone()
      await Server.revisions.save(id, @decision.seen, @start.seen, form) catch refusal {
        @start.warn_if_overtaken(refusal)
        fail refusal
      }

      router.replace("/requests/{id}")
    }
  >
    <Question step={@shown} prompt={@revision.prompt} draft={edit @draft}>
      if @shown is :sounds | :confirm { <ResponseNotice response={@revision.response}/> }
    </Question>
    <drafts.Autosave name={@start.draft_name}/>
  </form>
}

view ResponseNotice(response: Response) {
  match response {
    :awaited => {}
    :author_approved => <p class="notice">
      "The author has approved this. Any change clears that approval."
    </p>
    :returned(objection) => <p class="notice">
      "Returned: {objection.reason.label}. {objection.note}"
    </p>
  }
}
