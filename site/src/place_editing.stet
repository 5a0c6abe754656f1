// The producer's and the admin's controls for the book's names.
import calls { Edit, Seen }
import editing { Draft }
import widgets/dialog
import ../../src/book { Place, PlaceKind }
import ../../src/manuscript { Naming }
import ../../src/names { Entry }
import ../../src/previews { Preview }
import ./preview_dialog { PreviewDialog }

data Proposed { place: Place, preview: Preview, is_again: Bool }

pub view NewPlaceForm() {
  var name = ""
  var kind = PlaceKind.hill
  var proposed: Proposed? = none

  // A name that no text mentions is saved at once.
  fn propose(place: Place, is_again: Bool) {
    preview = await Server.manuscript.preview_place(place.name, place.kind)
    shown = Proposed { place, preview, is_again }
    if preview.added.is_empty() and not is_again { await save(shown) } else { @proposed = shown }
  }

  fn save(shown: Proposed) {
    // allow(unchecked-edit): this is the preview that's on the screen, and no refresh changes it.
    stamp = Seen.of(shown.preview.stamp)
    await Server.manuscript.add_place(shown.place.name, shown.place.kind, stamp) catch error {
      if error.code != "changed_elsewhere" { fail error }
      return await propose(shown.place, is_again: true)
    }

    @proposed = none
    @name = ""
    @kind = :hill
  }

  <form class="row" on.submit={await propose(form, is_again: false)}>
    <div class="grow">
      <input name="name" value={edit @name} aria-label="New name" placeholder="New name" required/>
    </div>
    <select name="kind" value={edit @kind} aria-label="Kind of place"><KindOptions/></select>
    <button>"Add name"</button>
  </form>
  if @proposed is some(shown) {
    <PreviewDialog
      title="Add {shown.place.name}?"
      preview={shown.preview}
      is_again={shown.is_again}
      on.save={await save(shown)}
      on.cancel={@proposed = none}
    >
      if shown.preview.added.is_empty() { <p>"No text mentions it now."</p> }
    </PreviewDialog>
  }
}

view KindOptions() {
  for choice in PlaceKind.all { <option value={choice.name}>{choice.label}</option> }
}

pub view CorrectionForm(id: Text, place: Naming, on.close) {
  var draft = Draft.of(place)

  <form
    class="row correction"
    edits={edit @draft}
    key={id}
    on.submit={
      await Server.manuscript.correct_place(id, form)
      await on.close()
    }
  >
    <div class="grow">
      <input name="name" aria-label="Spelling of {place.name}" value={edit @draft.name} required autofocus/>
    </div>
    <select aria-label="Kind of {place.name}" value={edit @draft.kind}><KindOptions/></select>
    <button aria-label="Save: {place.name}">"Save"</button>
    <button type="button" aria-label="Cancel: {place.name}" on.click={on.close()}>"Cancel"</button>
  </form>
}

pub view RemovePlaceButton(entry: Entry) {
  live decision = calls.deciding_on(entry.lines)

  <button
    class="ghost"
    aria-label="Remove {entry.name}"
    on.click={
      if await dialog.confirm(
        "Remove {entry.name}?",
        detail: if entry.lines == 0 {
          "It has no lines."
        } else {
          "Its {entry.lines.with_noun("line", "lines")} will be removed too."
        },
        accept: "Remove",
        is_destructive: true,
      ) {
        await Server.manuscript.remove_place(entry.id, @decision.seen)
      }
    }
  >
    "Remove"
  </button>
}
