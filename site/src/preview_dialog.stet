// Shows what saving a text or a name would do to the book's lines, and asks whether to go on.
import widgets/dialog
import ../../src/previews { PreviewLine }
import ./parts { Quotation }
import ./previewing { Previewed }

// The children go above the lines.
pub view PreviewDialog(title: Str, shown: Previewed, on.save, on.cancel, children: view()) {
  preview = shown.preview

  <dialog.AlertDialog class="preview" aria-labelledby="preview" on.close={on.cancel()}>
    <form key={preview.stamp} on.submit={await on.save()}>
      <h2 id="preview">{title}</h2>
      if shown.is_again {
        <p class="alert warning" role="alert">
          "Something has changed since your last preview, so nothing was saved. This one is fresh."
        </p>
      }
      children()
      <div class="preview-lines" tabindex="0" role="group" aria-label="Lines">
        <LineGroup heading="New" lines={preview.added} has_statuses={true}>
          if preview.added.any(line => line.is_on_tape) {
            "Those in a chapter that's partly or wholly recorded count as on tape, in a way that nobody noted. They need retakes once their name has a pronunciation."
          }
        </LineGroup>
        <LineGroup heading="Removed" lines={preview.removed}>"These aren't on tape."</LineGroup>
        <LineGroup heading="Left on tape" lines={preview.left_on_tape}>
          "These are no longer in the text, and stay until the narrator confirms that they're off the tape."
        </LineGroup>
      </div>
      <footer>
        <button type="button" on.click={on.cancel()}>"Cancel"</button>
        <button class="primary">"Save"</button>
      </footer>
    </form>
  </dialog.AlertDialog>
}

view LineGroup(heading: Str, lines: [PreviewLine], has_statuses: Bool = false, children: view()) {
  if not lines.is_empty() {
    <h3>"{heading}: {lines.size.with_noun("line", "lines")}"</h3>
    <p class="muted">children()</p>
    <ol class="script">
      for i, line in lines key i {
        <li>
          <span class="page muted">"Ch. {line.chapter}, p. {line.page}"</span>
          <div class="grow"><Quotation text={line.text} name={line.name} is_prose={true}/></div>
          if has_statuses {
            <span class="status" class.warning={line.is_on_tape}>
              if line.is_on_tape { "Counts as on tape" } else { "To record" }
            </span>
          }
        </li>
      }
    </ol>
  }
}
