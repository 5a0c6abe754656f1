// The people and the book that scenes start from.
import server/scenarios { TestClient }
import ../share/pronunciation
import ./account { signed_in }
import ./names
import ./people { invited }
import ./roadside { Answers }
import ./sample

pub data Team {
  admin: TestClient,
  researcher: TestClient,
  author: TestClient,
  producer: TestClient,
  narrator: TestClient,
}

// Loads the sample book, and invites one person in each role.
pub fn assemble() -> Team {
  admin = signed_in("admin")
  admin.send(Server.sample.load())
  Team {
    admin,
    researcher: invited("Rhona", :researcher).0,
    author: invited("Alys", :author).0,
    producer: invited("Priya", :producer).0,
    narrator: invited("Ned", :narrator).0,
  }
}

pub fn Team.place_id(self, name: Str) -> Text {
  entries = @admin.send(Server.names.list())
  copy (entries.first_where(entry => entry.name == name) else panic("no such name")).id
}

// `written` is a pronunciation such as "KEE-fel".
pub fn answers(written: Str) -> Answers {
  heard = pronunciation.from_text(written) else panic("no stress")
  Answers { sounds: heard.sounds(), stress: heard.stress, source: "Tom at the ford" }
}

// Has the researcher make a request, and returns its id.
pub fn Team.ask(self, name: Str, written: Str) -> Text {
  @researcher.send(Server.roadside.submit(@place_id(name), answers(written)))
}
