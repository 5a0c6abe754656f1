// What a researcher does: pick a name, and send how the locals say it.
import calls
import server/backend { Tx, User }
import ../share/pronunciation { Pronunciation }
import ./access { Opened }
import ./book { PlaceKind }
import ./request { Proposal, Request, Source }
import ./state { State }

// What a name needs from this researcher. The ids are those of her own requests.
pub type Standing = to_ask | returned(Text) | pending(Text) | pending_for_another | settled

// `own_requests` has the ids of all her requests for the name, since her phone may hold an edit of
// any.
pub data Choice {
  key id: Text,
  name: Text,
  kind: PlaceKind,
  standing: Standing,
  in_force: Pronunciation?,
  own_requests: List<Text>,
}

// `recent_sources` lets her name someone again with one tap.
pub data Prompt { choice: Choice, recent_sources: List<Text> }

pub data Answers { sounds: Text, stress: Int, source: Source }

const max_recent_sources = 3

// Gives the names in the order that the walk reaches them.
export query choices(user: User, db: State) -> List<Choice> {
  claim if succeeds { access.is_entitled(user, :make_requests) }

  access.permit(user, :make_requests)
  own = access.own_requests(db, user)
  db.places_along_route().map(place_id => choice(db, own, place_id))
}

export query prompt(user: User, db: State, place_id: Text) -> Prompt {
  claim if succeeds { access.is_entitled(user, :make_requests) }

  access.permit(user, :make_requests)
  prompt_for(db, user, place_id)
}

pub fn prompt_for(db: State, user: User, place_id: Str) -> Prompt {
  own = access.own_requests(db, user)
  Prompt { choice: choice(db, own, place_id), recent_sources: recent_sources(own) }
}

// Returns the new request's id.
export mutation submit(
  user: User,
  edit db: State,
  edit tx: Tx,
  place_id: Text,
  answers: Answers,
) -> Text {
  access.permit(user, :make_requests)
  proposal = proposal_for(db, place_id, answers)
  check_none_pending(db, place_id)
  id = tx.new_id()
  db.add_request(id, user.id, Request(place_id, proposal, user.id, tx.now))
  id
}

pub fn proposal_for(db: State, place_id: Str, answers: Answers) -> Proposal {
  claim if succeeds {
    result.source == answers.source
      and pronunciation.heard(answers.sounds, answers.stress) == result.pronunciation
  }

  name = db.place(place_id).name
  if pronunciation.problem_with(answers.sounds) is some(problem) { fail calls.invalid(problem) }
  heard = pronunciation.heard(answers.sounds, answers.stress)
    else fail calls.invalid("Tap the syllable that's stressed.")
  if db.pronunciation_of(place_id) == heard {
    fail calls.invalid("{name} is already said that way, so there's nothing to approve.")
  }

  Proposal { pronunciation: heard, source: answers.source }
}

pub fn check_none_pending(db: State, place_id: Str) {
  if db.has_pending_request(place_id) {
    fail calls.invalid("A request for {db.place(place_id).name} is already waiting for approval.")
  }
}

fn choice(db: State, own: [Opened], place_id: Str) -> Choice {
  place = db.place(place_id)
  asked = own.filter(it => it.request.place_id == place_id)
  Choice {
    id: place_id,
    name: place.name,
    kind: place.kind,
    standing: standing_of(db, asked, place_id),
    in_force: db.pronunciation_of(place_id),
    own_requests: asked.map(it => it.id),
  }
}

fn standing_of(db: State, own: [Opened], place_id: Str) -> Standing {
  if own.first_where(it => it.request.stage.is_pending()) is some(found) {
    return :pending(found.id)
  }

  if db.has_pending_request(place_id) { return :pending_for_another }
  if own.last() is some(latest) and latest.request.stage is :returned(_) {
    return :returned(latest.id)
  }

  if db.in_force.has(place_id) { :settled } else { :to_ask }
}

fn recent_sources(own: [Opened]) -> List<Text> {
  var sources = List<Text>()
  for _, opened in reverse own {
    source = opened.request.proposal.source
    if sources.size < max_recent_sources and not sources.has(source) { sources.push(source) }
  }

  sources
}
