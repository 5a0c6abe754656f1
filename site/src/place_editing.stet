// The producer's and the admin's controls for the book's names.
import calls { Edit, Seen }
import editing { Draft }
import form_state
import widgets/dialog
import ../../src/book { Place, PlaceKind }
import ../../src/manuscript { Naming }
import ../../src/names { Entry }
import ../../src/previews { Preview }
import ./preview_dialog { PreviewDialog }

data Proposed { place: Place, preview: Preview, is_again: Bool }

pub view NewPlaceForm() {
  var name = ""
  var kind = PlaceKind.hill
  var proposed: Proposed? = none

  // A name that no text mentions is saved at once.
  fn propose(place: Place, is_again: Bool) {
    preview = await Server.manuscript.preview_place(place.name, place.kind)
    shown = Proposed { place, preview, is_again }
    if preview.added.is_empty() and not is_again { await save(shown) } else { @proposed = shown }
  }

  fn save(shown: Proposed) {
    // allow(unchecked-edit): this is the preview that's on the screen, and no refresh changes it.
    stamp = Seen.of(shown.preview.stamp)
    await Server.manuscript.add_place(shown.place.name, shown.place.kind, stamp) catch error {
      if error.code != "changed_elsewhere" { fail error }
      return await propose(shown.place, is_again: true)
    }

    @proposed = none
    @name = ""
    @kind = :hill
  }

  <form class="row" on.submit={await propose(form, is_again: false)}>
    <div class="grow">
      <input name="name" value={edit @name} aria-label="New name" placeholder="New name" required/>
    </div>
    <select name="kind" value={edit @kind} aria-label="Kind of place"><KindOptions/></select>
    <button>"Add name"</button>
  </form>
  if @proposed is some(shown) {
    <PreviewDialog
      title="Add {shown.place.name}?"
      preview={shown.preview}
      is_again={shown.is_again}
      on.save={await save(shown)}
      on.cancel={@proposed = none}
    >
      if shown.preview.added.is_empty() { <p>"No text mentions it now."</p> }
    </PreviewDialog>
  }
}

view KindOptions() {
  for choice in PlaceKind.all { <option value={choice.name}>{choice.label}</option> }
}

data Correction { change: Edit<Naming>, preview: Preview, is_again: Bool }

pub view CorrectionForm(id: Text, place: Naming, on.close) {
  var draft = Draft.of(place)
  var proposed: Correction? = none

  // The preview comes first, even if it won't be shown. After a refused save in the same press, the
  // form would take what was typed for unsaved, and warn of it as it closed.
  fn propose(change: Edit<Naming>, is_again: Bool) {
    preview = await Server.manuscript.preview_correction(id, change) catch error {
      if is_again or error.code != "changed_elsewhere" { fail error }

      // Only a refused mutation, and not a query, brings someone else's correction into the form.
      return await save(change, stamp: "")
    }

    listed = preview.added.size + preview.removed.size + preview.left_on_tape.size
    if listed == 0 and not is_again { return await save(change, preview.stamp) }
    @proposed = Correction { change, preview, is_again }
  }

  fn save(change: Edit<Naming>, stamp: Text) {
    // allow(unchecked-edit): this is the preview that's on the screen, and no refresh changes it.
    await Server.manuscript.correct_place(id, change, Seen.of(stamp)) catch error {
      if error.code != "changed_elsewhere" { fail error }
      return await propose(change, is_again: true)
    }

    await on.close()
  }

  <form
    class="row correction"
    edits={edit @draft}
    key={id}
    on.submit={await propose(form, is_again: false)}
  >
    <div class="grow">
      <input
        name="name"
        aria-label="Spelling of {place.name}"
        value={edit @draft.name}
        required
        autofocus
      />
    </div>
    <select aria-label="Kind of {place.name}" value={edit @draft.kind}><KindOptions/></select>
    <button aria-label="Save: {place.name}">"Save"</button>
    <button type="button" aria-label="Cancel: {place.name}" on.click={on.close()}>"Cancel"</button>
  </form>
  if @proposed is some(shown) {
    <PreviewDialog
      title="Correct {place.name} to {form_state.typed(shown.change).name}?"
      preview={shown.preview}
      is_again={shown.is_again}
      on.save={await save(shown.change, shown.preview.stamp)}
      on.cancel={@proposed = none}
    >
      <p>
        "No text is rewritten. Where one has only the old spelling, that line counts as no longer in the text."
      </p>
    </PreviewDialog>
  }
}

pub view RemovePlaceButton(entry: Entry) {
  live decision = calls.deciding_on((entry.name, entry.lines))

  <button
    class="ghost"
    aria-label="Remove {entry.name}"
    on.click={
      if await dialog.confirm(
        "Remove {entry.name}?",
        detail: if entry.lines == 0 {
          "It has no lines."
        } else {
          "Its {entry.lines.with_noun("line", "lines")} will be removed too."
        },
        accept: "Remove",
        is_destructive: true,
      ) {
        await Server.manuscript.remove_place(entry.id, @decision.seen)
      }
    }
  >
    "Remove"
  </button>
}
