// A request to say a name in a certain way, and the stages that it goes through.
import server/private_rows { Private }
import server/store
import ../share/pronunciation { Pronunciation }
import ../share/typography

pub type Source = Text
  where not it.is_blank() and it.char_count() <= 200, "Say who told you, in up to 200 characters."

pub type Note = Text where it.char_count() <= 500, "Keep the note to 500 characters."

// What the researcher heard, and from whom.
pub data Proposal { pronunciation: Pronunciation, source: Source }

fn Proposal.reads_as(self, other: Proposal) -> Bool {
  @pronunciation == other.pronunciation
    and typography.plain(@source) == typography.plain(other.source)
}

pub table Reason | label: Str {
  wrong_sounds   | "The sounds aren't right"
  wrong_stress   | "The stress is in the wrong place"
  second_opinion | "Please ask another local"
  too_costly     | "It isn't worth the retakes"
  other          | "Something else"
}

// Why a request was returned.
pub data Objection { reason: Reason, note: Note }

// A request's approvals are part of its stage, so one that's back with the author has none.
pub type Stage =
  | with_author
  | with_producer(author_id: Text)
  | approved(author_id: Text, producer_id: Text)
  | returned(Objection)
  | withdrawn

pub fn Stage.is_pending(self) -> Bool { self is :with_author | :with_producer(_) }
pub fn Stage.is_closed(self) -> Bool { self is :approved(_, _) | :withdrawn }

pub type Act =
  | sent(Proposal)
  | edited(Proposal)
  | gave_first_approval
  | gave_final_approval
  | returned(Objection)
  | withdrew

pub data Event { act: Act, user_id: Text, at: Moment }

// It's saved as a `Private`, whose owner is the researcher who made it.
pub data Request { place_id: Text, proposal: Proposal, stage: Stage, history: List<Event> = [] }

pub fn Request.new(place_id: Str, proposal: Proposal, user_id: Str, at: Moment) -> Request {
  Request {
    place_id,
    proposal,
    stage: :with_author,
    history: [Event { act: :sent(proposal), user_id, at }],
  }
}

// Gives what it proposed at first, and after each change.
pub fn Request.versions(self) -> List<Proposal> {
  var versions = List<Proposal>()
  for event in @history {
    if event.act is :sent(proposal) | :edited(proposal)
        and versions.last()?.reads_as(proposal) != true {
      versions.push(proposal)
    }
  }

  versions
}

// Sends a request back to the start, unless it's pending and nothing about it has changed.
pub fn Request.revise(edit self, proposal: Proposal, user_id: Str, at: Moment) {
  if @stage.is_pending() and proposal.reads_as(@proposal) { return }
  act: Act = if @stage.is_pending() { :edited(proposal) } else { :sent(proposal) }
  @proposal = proposal
  @move_to(:with_author, Event { act, user_id, at })
}

pub fn Request.withdraw(edit self, user_id: Str, at: Moment) {
  @move_to(:withdrawn, Event { act: :withdrew, user_id, at })
}

// Gives whichever approval is due.
pub fn Request.approve(edit self, user_id: Str, at: Moment) {
  require @stage.is_pending()

  if @stage is :with_producer(author_id) {
    @move_to(:approved(author_id, user_id), Event { act: :gave_final_approval, user_id, at })
  } else {
    @move_to(:with_producer(user_id), Event { act: :gave_first_approval, user_id, at })
  }
}

pub fn Request.send_back(edit self, objection: Objection, user_id: Str, at: Moment) {
  @move_to(:returned(objection), Event { act: :returned(objection), user_id, at })
}

fn Request.move_to(edit self, take stage: Stage, take event: Event) {
  @stage = stage
  @history.push(event)
}

pub data RequestIndexes { place: store.Index<Text>, pending: store.Index<Text> }

pub RequestIndexes is store.Indexes<Text, Private<Request>> {
  // The store refuses a change that would leave a name with two pending requests.
  fn add_keys(edit self, _id: Text, stored: Private<Request>) {
    request = stored.read_for_index(@pending)
    @place.add(request.place_id)
    if request.stage.is_pending() { @pending.add_unique(request.place_id) }
  }
}

// A name's pronunciation in force. This is all of a request that the narrator gets to see.
pub data InForce { pronunciation: Pronunciation, request_id: Text, since: Moment }
