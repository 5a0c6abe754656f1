// Approving and returning requests.
import calls { Seen }
import server/backend { Tx, User }
import ../share/pronunciation { Pronunciation }
import ./access { Opened }
import ./book { PlaceKind }
import ./book_spec { about, in_force_for }
import ./costs { Cost }
import ./request { InForce, Note, Objection, Proposal, Reason }
import ./request_rules { saved_request }
import ./requests { Status }
import ./state { State }

// All that a decision rests on. The page passes back the one that it showed, and the decision is
// refused if any of it has changed. `cost` is none for someone who isn't shown it.
pub data Case {
  id: Text,
  name: Text,
  kind: PlaceKind,
  proposal: Proposal,
  status: Status,
  in_force: Pronunciation?,
  cost: Cost?,
}

// `obstacle` says why someone whose turn it is can't approve the request.
pub data Review { case: Case, may_approve: Bool, may_return: Bool, obstacle: Text? }

const has_changed = "This has changed since you saw it. Look again before you decide."

export query review(user: User, db: State, id: Text) -> Review {
  claim if succeeds { access.is_entitled(user, :see_requests) }
  claim if succeeds and result.case.cost is not none { access.is_entitled(user, :see_costs) }
  claim if succeeds { result.case.id == id and is_true_case(db, user, result.case) }

  // It offers just the decisions that `decision_refusal` is proved to allow.
  claim if succeeds and db.requests.row(id) is some(row) and saved_request(db, id) is some(saved) {
    asked = Opened { id, owner: row.owner, request: saved }
    result.may_approve == (access.decision_refusal(user, asked, :approve) is none)
      and result.may_return == (access.decision_refusal(user, asked, :send_back) is none)
  }

  opened = access.request(db, user, id)
  refusal = access.decision_refusal(user, opened, :approve)
  Review {
    case: case_of(db, user, opened),
    may_approve: refusal is none,
    may_return: access.decision_refusal(user, opened, :send_back) is none,
    obstacle: if access.is_reviewer_of(user, opened.request.stage) { refusal } else { none },
  }
}

export mutation approve(user: User, edit db: State, edit tx: Tx, seen: Seen<Case>) {
  id = seen.value.id
  opened = access.request_to_decide(db, user, id, :approve)
  seen.check_unchanged(case_of(db, user, opened), has_changed)

  var changed = opened.request
  changed.approve(user.id, tx.now)
  if changed.stage is :approved(_, _) {
    in_force = InForce {
      pronunciation: changed.proposal.pronunciation,
      request_id: id,
      since: tx.now,
    }

    db.in_force.put(changed.place_id, in_force)
  }

  db.put_request(id, opened.owner, changed)
}

export mutation send_back(
  user: User,
  edit db: State,
  edit tx: Tx,
  seen: Seen<Case>,
  reason: Reason,
  note: Note,
) {
  opened = access.request_to_decide(db, user, seen.value.id, :send_back)
  seen.check_unchanged(case_of(db, user, opened), has_changed)
  if reason is :too_costly and opened.request.stage is :with_author {
    fail calls.invalid("Weighing the retakes is for the producer. Choose another reason.")
  }

  if reason is :other and note.is_blank() {
    fail calls.invalid("Say what's wrong, so that the researcher knows what to ask.", field: "note")
  }

  var changed = opened.request
  changed.send_back(Objection { reason, note }, user.id, tx.now)
  db.put_request(opened.id, opened.owner, changed)
}

fn case_of(db: State, user: User, opened: Opened) -> Case {
  claim if succeeds and saved_request(db, opened.id) == opened.request {
    result.id == opened.id and is_true_case(db, user, result)
  }

  saved = opened.request
  in_force = db.pronunciation_of(saved.place_id)
  is_live = saved.stage.is_pending()
    or (saved.stage is :approved(_, _) and in_force == saved.proposal.pronunciation)
  cost = if is_live and access.allowed(user).has(:see_costs) {
    costs.of(db, saved.place_id, saved.proposal.pronunciation)
  } else {
    none
  }

  place = db.place(saved.place_id)
  Case {
    id: opened.id,
    name: place.name,
    kind: place.kind,
    proposal: saved.proposal,
    status: requests.status_of(saved.stage),
    in_force,
    cost,
  }
}

// Whether a case is how its request, its name and that name's lines now stand.
pub spec fn is_true_case(db: State, user: User, case: Case) -> Bool {
  saved = saved_request(db, case.id) else return false
  has_true_cost = match case.cost {
    some(cost) => access.is_entitled(user, :see_costs)
      and costs.is_true_cost(cost, about(db, saved.place_id), saved.proposal.pronunciation)
    none =>
      not (access.is_entitled(user, :see_costs) and saved.stage is :with_author | :with_producer(_))
  }

  db.places.row(saved.place_id) is some(place)
    and case.name == place.name
    and case.kind == place.kind
    and case.proposal == saved.proposal
    and case.status == requests.status_of(saved.stage)
    and case.in_force == in_force_for(db, saved.place_id)
    and has_true_cost
}
