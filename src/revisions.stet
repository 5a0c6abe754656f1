// A researcher's second thoughts: editing a request, sending a returned one again, or withdrawing
// it.
import calls { Seen }
import server/backend { Tx, User }
import ./access
import ./request { Objection, Proposal, Stage }
import ./roadside { Answers, Prompt }
import ./state { State }

// What the author and the producer have said so far. An edit undoes it, so the page shows it, and
// passes back the one that it showed.
pub type Response = awaited | author_approved | returned(Objection)

// `versions` has her answers as she first sent them, and after each change. An edit begins from one
// of them, which is known by its position.
pub data Revision { prompt: Prompt, versions: List<Answers>, response: Response }

const has_changed = "There's news of this request. Read it before you send this."

export query begin(user: User, db: State, id: Text) -> Revision {
  claim if succeeds { access.is_entitled(user, :see_requests) }

  saved = access.request_to_change(db, user, id).request
  Revision {
    prompt: roadside.prompt_for(db, user, saved.place_id),
    versions: saved.versions().map(answers_of),
    response: response_at(saved.stage),
  }
}

// `version` is the one that she means to replace.
export mutation save(
  user: User,
  edit db: State,
  edit tx: Tx,
  id: Text,
  seen: Seen<Response>,
  version: Seen<Int>,
  answers: Answers,
) {
  opened = access.request_to_change(db, user, id)
  version.check_unchanged(opened.request.versions().size - 1)
  seen.check_unchanged(response_at(opened.request.stage), has_changed)
  var changed = opened.request
  proposal = roadside.proposal_for(db, changed.place_id, answers)
  if not changed.stage.is_pending() { roadside.check_none_pending(db, changed.place_id) }
  changed.revise(proposal, user.id, tx.now)
  db.put_request(id, opened.owner, changed)
}

export mutation withdraw(user: User, edit db: State, edit tx: Tx, id: Text, seen: Seen<Proposal>) {
  var changed = access.request_to_change(db, user, id).request
  seen.check_unchanged(changed.proposal)
  changed.withdraw(user.id, tx.now)
  db.put_request(id, user.id, changed)
}

table response_at(stage: Stage) -> Response {
  :with_producer(_)    => :author_approved
  :returned(objection) => :returned(objection)
  else                 => :awaited
}

fn answers_of(proposal: Proposal) -> Answers {
  heard = proposal.pronunciation
  Answers { sounds: heard.sounds(), stress: heard.stress, source: proposal.source }
}
