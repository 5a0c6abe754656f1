// The producer's and the admin's controls for the book's names.
import calls { Edit }
import editing { Draft }
import widgets/dialog
import ../../src/book { Place, PlaceKind }
import ../../src/manuscript
import ../../src/names { Entry }
import ./preview_dialog { PreviewDialog }
import ./previewing { Outcome, Previewed }

pub view NewPlaceForm() {
  var name = ""
  var kind = PlaceKind.hill
  var asking: Previewed? = none

  fn add(place: Place) { show(await previewing.save_or_ask(:new_place(place))) }

  fn show(outcome: Outcome) {
    match outcome {
      :to_confirm(previewed) => @asking = previewed
      :saved => {
        @asking = none
        @name = ""
        @kind = :hill
      }
    }
  }

  <form class="row" on.submit={await add(form)}>
    <div class="grow">
      <input name="name" value={edit @name} aria-label="New name" placeholder="New name" required/>
    </div>
    <select name="kind" value={edit @kind} aria-label="Kind of place"><KindOptions/></select>
    <button>"Add name"</button>
  </form>
  if @asking is some(shown) {
    <PreviewDialog
      title="Add {shown.change.typed()}?"
      shown={shown}
      on.save={show(await previewing.confirm(shown))}
      on.cancel={@asking = none}
    >
      if shown.preview.added.is_empty() { <p>"No text mentions it now."</p> }
    </PreviewDialog>
  }
}

view KindOptions() {
  for choice in PlaceKind.all { <option value={choice.name}>{choice.label}</option> }
}

pub view CorrectionForm(id: Text, place: Place, on.close) {
  var draft = Draft.of(place)
  var asking: Previewed? = none

  fn correct(edited: Edit<Place>) {
    await show(await previewing.save_or_ask(:correction(id, edited)))
  }

  fn show(outcome: Outcome) {
    match outcome {
      :to_confirm(previewed) => @asking = previewed
      :saved => await on.close()
    }
  }

  <form class="row correction" edits={edit @draft} key={id} on.submit={await correct(form)}>
    <div class="grow">
      <input
        name="name"
        aria-label="Spelling of {place.name}"
        value={edit @draft.name}
        required
        autofocus
      />
    </div>
    <select aria-label="Kind of {place.name}" value={edit @draft.kind}><KindOptions/></select>
    <button aria-label="Save: {place.name}">"Save"</button>
    <button type="button" aria-label="Cancel: {place.name}" on.click={on.close()}>"Cancel"</button>
  </form>
  if @asking is some(shown) {
    <PreviewDialog
      title="Correct {place.name} to {shown.change.typed()}?"
      shown={shown}
      on.save={await show(await previewing.confirm(shown))}
      on.cancel={@asking = none}
    >
      <p>
        "No text is rewritten. Where one has only the old spelling, that line counts as no longer in the text."
      </p>
    </PreviewDialog>
  }
}

pub view RemovePlaceButton(entry: Entry) {
  live decision = calls.deciding_on((entry.name, entry.lines))

  <button
    class="ghost"
    aria-label="Remove {entry.name}"
    on.click={
      if await dialog.confirm(
        "Remove {entry.name}?",
        detail: if entry.lines == 0 {
          "It has no lines."
        } else {
          "Its {entry.lines.with_noun("line", "lines")} will be removed too."
        },
        accept: "Remove",
        is_destructive: true,
      ) {
        await Server.manuscript.remove_place(entry.id, @decision.seen)
      }
    }
  >
    "Remove"
  </button>
}
