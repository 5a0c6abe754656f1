// Requests, as those who may see them are shown them.
import server/backend { User }
import ./access { Opened }
import ./account
import ./book { PlaceKind }
import ./request { Act, Proposal, Stage }
import ./state { State }

// A stage, without the ids of those who approved.
pub table Status | label: Str {
  with_author    | "With the author"
  with_producer  | "With the producer"
  approved       | "Approved"
  returned       | "Returned"
  withdrawn      | "Withdrawn"
}

pub table status_of(stage: Stage) -> Status {
  :with_author      => :with_author
  :with_producer(_) => :with_producer
  :approved(_, _)   => :approved
  :returned(_)      => :returned
  :withdrawn        => :withdrawn
}

pub data Summary {
  key id: Text,
  name: Text,
  kind: PlaceKind,
  proposal: Proposal,
  status: Status,
  researcher: Text,
  updated: Moment,
  is_your_turn: Bool,
}

pub data Happening { act: Act, person: Text, at: Moment }

// `is_prose` says that it was found in a chapter's text.
pub data Example { text: Text, is_prose: Bool }

// `examples` are the first few lines that mention the name.
pub data Detail {
  summary: Summary,
  examples: List<Example>,
  history: List<Happening>,
  may_change: Bool,
}

const max_examples = 2

// Gives the one that changed last first.
export query list(user: User, db: State) -> List<Summary> {
  claim if succeeds { access.is_entitled(user, :see_requests) }

  access.permit(user, :see_requests)
  access.requests(db, user)
    .map(opened => summary(db, user, opened))
    .sorted_by(it => it.updated)
    .reversed()
}

export query waiting_count(user: User, db: State) -> Int {
  claim if succeeds { access.is_entitled(user, :see_requests) }

  access.permit(user, :see_requests)
  access.requests(db, user).count(opened => access.is_waiting_for(user, opened))
}

export query detail(user: User, db: State, id: Text) -> Detail {
  claim if succeeds { access.is_entitled(user, :see_requests) }

  opened = access.request(db, user, id)
  lines = db.lines_about(opened.request.place_id)
    .filter(line => line.origin is not :dropped)
    .sorted_by(line => (line.chapter, line.rank()))
  Detail {
    summary: summary(db, user, opened),
    examples: lines[..min(lines.size, max_examples)].map(line => Example {
      text: line.text,
      is_prose: line.origin is not :typed,
    }),
    history: opened.request.history.map(event => Happening {
      act: event.act,
      person: account.name_of(db, event.user_id),
      at: event.at,
    }),
    may_change: access.change_refusal(user, opened) is none,
  }
}

fn summary(db: State, user: User, opened: Opened) -> Summary {
  Opened { id, owner, request: saved } = opened
  place = db.place(saved.place_id)
  Summary {
    id,
    name: place.name,
    kind: place.kind,
    proposal: saved.proposal,
    status: status_of(saved.stage),
    researcher: account.name_of(db, owner),
    updated: saved.history.last()?.at else panic("a request's history begins when it's sent"),
    is_your_turn: access.is_waiting_for(user, opened),
  }
}
