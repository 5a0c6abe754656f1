// What the mutations of a request promise their callers. Each function here makes just that call,
// and nothing calls it. The claims aren't on the mutations themselves, since the proofs of
// `State.rules` would then go by the claims, and fail to find what they need in the code.
import calls { Seen }
import server/backend { Tx, User }
import ../share/pronunciation
import ../share/typography
import ./access
import ./book_spec { in_force_for }
import ./request { Note, Objection, Proposal, Reason }
import ./request_rules { is_pending_for, saved_request }
import ./reviews { Case, is_true_case }
import ./revisions { Response }
import ./roadside { Answers }
import ./state { State }

pub fn submit(user: User, edit db: State, edit tx: Tx, place_id: Text, answers: Answers) -> Text {
  // A request is taken whenever the rules allow it, and saved as it was typed.
  claim succeeds
    == (access.is_entitled(user, :make_requests)
      and is_news(old db, place_id, answers)
      and not has_pending(old db, place_id))
  claim if succeeds {
    saved_request(db, result) is some(saved)
      and saved.place_id == place_id
      and is_as_typed(saved.proposal, answers)
  }

  _ = is_taken(db, place_id)  // The proof uses its claim.
  roadside.submit(user, edit db, edit tx, place_id, answers)
}

// A name is free again as soon as its request is approved, returned or withdrawn.
fn is_taken(db: State, place_id: Text) -> Bool {
  claim result == has_pending(db, place_id)

  found = db.has_pending_request(place_id)
  spec ids = db.requests.rows_with(it => it.pending, place_id).keys()
  prove if found { ids.size > 0 and is_pending_for(db, ids[0], place_id) }
  found
}

pub fn approve(user: User, edit db: State, edit tx: Tx, seen: Seen<Case>) {
  // What's approved is what the screen showed, at the cost that it showed.
  claim if succeeds { is_true_case(old db, user, seen.value) }
  claim if succeeds { db.requests.differs_only_at(old db.requests, seen.value.id) }
  claim if succeeds {
    saved_request(db, seen.value.id) is some(saved)
      and saved.proposal == seen.value.proposal
      and match seen.value.status {
        :with_author => saved.stage == :with_producer(user.id)
        :with_producer => saved.stage is :approved(_, _)
          and in_force_for(db, saved.place_id) == seen.value.proposal.pronunciation
        else => false
      }
  }

  // The button works, if nothing has changed since it was drawn.
  claim if reviews.review(user, old db, seen.value.id) returns shown {
    succeeds == (shown.may_approve and shown.case == seen.value)
  }

  reviews.approve(user, edit db, edit tx, seen)
}

pub fn send_back(
  user: User,
  edit db: State,
  edit tx: Tx,
  seen: Seen<Case>,
  reason: Reason,
  note: Note,
) {
  // What's returned is what the screen showed, with the reason that was given.
  claim if succeeds { is_true_case(old db, user, seen.value) }
  claim if succeeds { db.requests.differs_only_at(old db.requests, seen.value.id) }
  claim if succeeds {
    saved_request(db, seen.value.id)?.stage == :returned(Objection { reason, note })
  }

  reviews.send_back(user, edit db, edit tx, seen, reason, note)
}

pub fn save(
  user: User,
  edit db: State,
  edit tx: Tx,
  id: Text,
  seen: Seen<Response>,
  version: Seen<Int>,
  answers: Answers,
) {
  // An edit is saved whole, and never over a version that she didn't know of.
  claim if succeeds {
    saved_request(db, id) is some(saved) and reads_as_typed(saved.proposal, answers)
  }

  claim if succeeds {
    saved_request(old db, id)?.versions().size == version.value + 1
  }

  // Answers that read the same leave a pending request, and so its approval, as it was.
  claim if saved_request(old db, id) is some(was)
      and was.stage.is_pending()
      and reads_as_typed(was.proposal, answers) {
    saved_request(db, id) == was
  }

  // An edit never undoes an approval or a return that the screen didn't show.
  claim if succeeds {
    saved_request(old db, id) is some(was) and match was.stage {
      :with_author => seen.value == :awaited
      :with_producer(_) => seen.value == :author_approved
      :returned(objection) => seen.value == :returned(objection)
      else => false
    }
  }

  revisions.save(user, edit db, edit tx, id, seen, version, answers)
}

pub fn withdraw(user: User, edit db: State, edit tx: Tx, id: Text, seen: Seen<Proposal>) {
  claim if succeeds { saved_request(old db, id)?.proposal == seen.value }
  claim if succeeds {
    saved_request(db, id)?.stage == :withdrawn and db.requests.differs_only_at(old db.requests, id)
  }

  revisions.withdraw(user, edit db, edit tx, id, seen)
}

// ## What the claims above mean

// Whether the answers are a pronunciation of a name in the book, other than the one in force.
spec fn is_news(db: State, place_id: Str, answers: Answers) -> Bool {
  db.places.row(place_id) is not none
    and pronunciation.heard(answers.sounds, answers.stress) is some(heard)
    and in_force_for(db, place_id) != heard
}

spec fn is_as_typed(proposal: Proposal, answers: Answers) -> Bool {
  pronunciation.heard(answers.sounds, answers.stress) == proposal.pronunciation
    and proposal.source == answers.source
}

spec fn reads_as_typed(proposal: Proposal, answers: Answers) -> Bool {
  pronunciation.heard(answers.sounds, answers.stress) == proposal.pronunciation
    and typography.plain(proposal.source) == typography.plain(answers.source)
}

spec fn has_pending(db: State, place_id: Str) -> Bool {
  opaque

  any id: Text { is_pending_for(db, id, place_id) }
}
