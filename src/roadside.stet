// What a researcher does: pick a name, and send how the locals say it.
import calls
import server/backend { Tx, User }
import ../share/pronunciation { Pronunciation }
import ./access { Opened }
import ./book { PlaceKind }
import ./request { Proposal, Request, Source }
import ./request_rules
import ./state { State }
import ./book_spec

// What a name needs from this researcher. The ids are those of her own requests.
pub type Standing = to_ask | returned(Text) | pending(Text) | pending_for_another | settled

pub data Choice {
  key id: Text,
  name: Text,
  kind: PlaceKind,
  standing: Standing,
  in_force: Pronunciation?,
}

// `recent_sources` lets her name someone again with one tap.
pub data Prompt { choice: Choice, recent_sources: List<Text> }

pub data Answers { sounds: Text, stress: Int, source: Source }

const max_recent_sources = 3

// Gives the names in the order that the walk reaches them.
export query choices(user: User, db: State) -> List<Choice> {
  claim if succeeds { access.is_entitled(user, :make_requests) }

  access.permit(user, :make_requests)
  own = access.own_requests(db, user)
  db.places_along_route().map(place_id => choice(db, own, place_id))
}

export query prompt(user: User, db: State, place_id: Text) -> Prompt {
  claim if succeeds { access.is_entitled(user, :make_requests) }

  access.permit(user, :make_requests)
  prompt_for(db, user, place_id)
}

pub fn prompt_for(db: State, user: User, place_id: Str) -> Prompt {
  own = access.own_requests(db, user)
  Prompt { choice: choice(db, own, place_id), recent_sources: recent_sources(own) }
}

// Returns the new request's id.
export mutation submit(
  user: User,
  edit db: State,
  edit tx: Tx,
  place_id: Text,
  answers: Answers,
) -> Text {
  // A request is taken whenever the rules allow it, and saved as it was typed.
  claim succeeds
    == (access.is_entitled(user, :make_requests)
      and is_news(old db, place_id, answers)
      and not has_pending(old db, place_id))
  claim if succeeds {
    request_rules.saved_request(db, result) is some(saved)
      and saved.place_id == place_id
      and is_as_typed(saved.proposal, answers)
  }

  access.permit(user, :make_requests)
  proposal = proposal_for(db, place_id, answers)
  check_none_pending(db, place_id)
  id = tx.new_id()
  db.add_request(id, user.id, Request(place_id, proposal, user.id, tx.now))
  id
}

pub fn proposal_for(db: State, place_id: Str, answers: Answers) -> Proposal {
  claim succeeds == is_news(db, place_id, answers)
  claim if succeeds { is_as_typed(result, answers) }

  name = db.place(place_id).name
  if pronunciation.problem_with(answers.sounds) is some(problem) { fail calls.invalid(problem) }
  heard = pronunciation.heard(answers.sounds, answers.stress)
    else fail calls.invalid("Tap the syllable that's stressed.")
  if db.pronunciation_of(place_id) == heard {
    fail calls.invalid("{name} is already said that way, so there's nothing to approve.")
  }

  Proposal { pronunciation: heard, source: answers.source }
}

pub fn check_none_pending(db: State, place_id: Str) {
  // A name is free again as soon as its request is approved, returned or withdrawn.
  claim fails == has_pending(db, place_id)

  if db.has_pending_request(place_id) {
    fail calls.invalid("A request for {db.place(place_id).name} is already waiting for approval.")
  }
}

fn choice(db: State, own: [Opened], place_id: Str) -> Choice {
  place = db.place(place_id)
  standing = standing_of(db, own.filter(it => it.request.place_id == place_id), place_id)
  Choice {
    id: place_id,
    name: place.name,
    kind: place.kind,
    standing,
    in_force: db.pronunciation_of(place_id),
  }
}

fn standing_of(db: State, own: [Opened], place_id: Str) -> Standing {
  if own.first_where(it => it.request.stage.is_pending()) is some(found) {
    return :pending(found.id)
  }

  if db.has_pending_request(place_id) { return :pending_for_another }
  if own.last() is some(latest) and latest.request.stage is :returned(_) {
    return :returned(latest.id)
  }

  if db.in_force.has(place_id) { :settled } else { :to_ask }
}

fn recent_sources(own: [Opened]) -> List<Text> {
  var sources = List<Text>()
  for _, opened in reverse own {
    source = opened.request.proposal.source
    if sources.size < max_recent_sources and not sources.has(source) { sources.push(source) }
  }

  sources
}

// ## What the claims above mean

// Whether the answers are a pronunciation of a name in the book, other than the one in force.
spec fn is_news(db: State, place_id: Str, answers: Answers) -> Bool {
  opaque

  db.places.row(place_id) is not none
    and pronunciation.heard(answers.sounds, answers.stress) is some(heard)
    and book_spec.in_force_for(db, place_id) != heard
}

spec fn is_as_typed(proposal: Proposal, answers: Answers) -> Bool {
  opaque

  pronunciation.heard(answers.sounds, answers.stress) == proposal.pronunciation
    and proposal.source == answers.source
}

spec fn has_pending(db: State, place_id: Str) -> Bool {
  opaque

  any id: Text { request_rules.is_pending_for(db, id, place_id) }
}
