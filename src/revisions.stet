// A researcher's second thoughts: editing a request, sending a returned one again, or withdrawing
// it.
import calls { Edit, Seen }
import server/backend { Tx, User }
import ./access
import ./request { Proposal }
import ./roadside { Answers, Prompt }
import ./state { State }

// `has_approval` lets the page warn her before an edit clears it.
pub data Revision { prompt: Prompt, answers: Answers, has_approval: Bool }

export query begin(user: User, db: State, id: Text) -> Revision {
  claim if succeeds { access.is_entitled(user, :see_requests) }

  saved = access.request_to_change(db, user, id).request
  Revision {
    prompt: roadside.prompt_for(db, user, saved.place_id),
    answers: answers_of(saved.proposal),
    has_approval: saved.stage is :with_producer(_),
  }
}

export mutation save(
  user: User,
  edit db: State,
  edit tx: Tx,
  id: Text,
  change: Edit<Answers>,
) -> Answers {
  opened = access.request_to_change(db, user, id)
  answers = change.over(answers_of(opened.request.proposal))
  var changed = opened.request
  proposal = roadside.proposal_for(db, changed.place_id, answers)
  if not changed.stage.is_pending() { roadside.check_none_pending(db, changed.place_id) }
  changed.revise(proposal, user.id, tx.now)
  db.put_request(id, opened.owner, changed)
  answers_of(proposal)
}

export mutation withdraw(user: User, edit db: State, edit tx: Tx, id: Text, seen: Seen<Proposal>) {
  var changed = access.request_to_change(db, user, id).request
  seen.check_unchanged(changed.proposal)
  changed.withdraw(user.id, tx.now)
  db.put_request(id, user.id, changed)
}

fn answers_of(proposal: Proposal) -> Answers {
  heard = proposal.pronunciation
  Answers { sounds: heard.sounds(), stress: heard.stress, source: proposal.source }
}
