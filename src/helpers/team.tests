// The people and the book that scenes start from.
import calls { ExportCall, Seen }
import json { Json }
import server/scenarios { TestClient }
import ../../share/pronunciation
import ../names
import ../request { Objection }
import ../reviews { Case }
import ../revisions { Response }
import ../roadside { Answers }
import ../sample
import ./accounts { invited, signed_in }

pub data Team {
  admin: TestClient,
  researcher: TestClient,
  author: TestClient,
  producer: TestClient,
  narrator: TestClient,
}

// Invites one person in each role, and loads the sample book unless the scene enters its own.
pub fn assemble(has_sample: Bool = true) -> Team {
  admin = signed_in("admin")
  if has_sample { admin.send(Server.sample.load()) }
  Team {
    admin,
    researcher: invited("Rhona", :researcher).0,
    author: invited("Alys", :author).0,
    producer: invited("Priya", :producer).0,
    narrator: invited("Ned", :narrator).0,
  }
}

pub fn Team.place_id(self, name: Str) -> Text {
  entries = @admin.send(Server.names.list())
  copy (entries.first_where(entry => entry.name == name) else panic("no such name")).id
}

// `written` is a pronunciation such as "KEE-fel".
pub fn answers(written: Str) -> Answers {
  heard = pronunciation.from_text(written) else panic("no stress")
  Answers { sounds: heard.sounds(), stress: heard.stress, source: "Tom at the ford" }
}

// Has the researcher make a request, and returns its id.
pub fn Team.ask(self, name: Str, written: Str) -> Text {
  @researcher.send(Server.roadside.submit(@place_id(name), answers(written)))
}

pub fn Team.give_both_approvals(self, id: Str) {
  @author.send(approval(@author, id))
  @producer.send(approval(@producer, id))
}

// Takes a request all the way to final approval.
pub fn Team.settle(self, name: Str, written: Str) { @give_both_approvals(@ask(name, written)) }

pub fn case_seen_by(person: TestClient, id: Str) -> Case {
  person.send(Server.reviews.review(id)).case
}

// These two give the call that a person's page would make, if it showed the request as it is now.
pub fn approval(person: TestClient, id: Str) -> ExportCall<()> {
  Server.reviews.approve(Seen.of(case_seen_by(person, id)))
}

pub fn rejection(person: TestClient, id: Str) -> ExportCall<()> {
  Server.reviews.send_back(Seen.of(case_seen_by(person, id)), :second_opinion, "")
}

// What a researcher is shown after `rejection`.
pub const as_returned: Response = :returned(Objection { reason: :second_opinion, note: "" })

// Gives the call that edits a request, from a screen that shows this response and this version.
pub fn request_edit(
  id: Str,
  to: Str,
  seen: Response = :awaited,
  version: Int = 0,
) -> ExportCall<()> {
  Server.revisions.save(id, Seen.of(seen), Seen.of(version), answers(to))
}

// Returns what a person is told when a call is refused, or "" if it isn't.
pub fn refusal<T: Owned + Copy + Json>(person: TestClient, call: ExportCall<T>) -> Text {
  _ = person.send(call) catch error { return error.message }
  ""
}
