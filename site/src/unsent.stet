// Answers that a researcher has begun and not sent. They're the drafts that her forms keep on the
// phone, which has them apart for each account.
import drafts
import icons { Icon }
import notices
import widgets/dialog
import ../../src/roadside { Choice }

// A name can have several drafts, as for a new request and for an edit, or from two tabs.
pub data Unsent { key place_id: Text, name: Text, drafts: List<drafts.Summary> }

// Whether this screen's answers were sent before it opened, and may or may not have arrived.
pub live is_in_doubt = drafts.all.any(it => it.has_form and it.status is :checking | :may_be_saved)

// The path is "/ask/PLACE" or "/requests/REQUEST/edit".
fn id_in(draft: drafts.Summary) -> Text { draft.path.split('/').list()[2] }

fn is_edit(draft: drafts.Summary) -> Bool { draft.path.starts_with("/requests/") }

fn address_of(draft: drafts.Summary) -> Href {
  if is_edit(draft) { "/requests/{id_in(draft)}/edit" } else { "/ask/{id_in(draft)}" }
}

pub fn by_name(kept: [drafts.Summary], choices: [Choice]) -> List<Unsent> {
  var names = Map<Text, Unsent>()
  for draft in kept {
    id = id_in(draft)
    choice: read Choice? = choices.first_where(it => it.id == id or it.own_requests.has(id))
    (place_id, name) = (choice?.id else id, choice?.name else "A name that has been removed")
    names.get_or_insert(place_id, Unsent { place_id, name, drafts: [] }).drafts.push(draft)
  }

  names.values()
}

pub view UnsentRow(unsent: Unsent) {
  <li>
    for at, draft in unsent.drafts key draft.id {
      label = if at == 0 { unsent.name } else { "{unsent.name} ({at + 1})" }
      typed = draft.unshown.map(field => field.text.trim()).join(" · ")
      <a class="tile" href={address_of(draft)} aria-label={label}>
        <span class="grow">
          if at == 0 { <strong class="place-name">{unsent.name}</strong> }
          <span>
            if is_edit(draft) { "Edit" } else { "New request" }
            if not typed.is_empty() { ": {typed}" }
          </span>
        </span>
        <Icon name={icons.chevron_right}/>
      </a>
      <button
        aria-label="Discard answers for {label}"
        on.click={
          if await dialog.confirm(
            "Discard these answers?",
            detail: "{unsent.name}. {typed}",
            accept: "Yes, discard them",
            decline: "Keep them",
            is_destructive: true,
          ) {
            drafts.discard(draft)
          }
        }
      >
        "Discard"
      </button>
    }
  </li>
}

// Goes in a form, for when its Send isn't getting through.
pub view KeptNotice() {
  live is_stuck = notices.all.any(notice => notice.kind is :waiting | :unreachable | :uncertain)

  if @is_stuck and drafts.all.any(draft => draft.has_form and draft.is_stored) {
    <p class="notice" role="status">
      "Your answers are kept on this phone, under “Not sent yet” in your list."
    </p>
  }
}
