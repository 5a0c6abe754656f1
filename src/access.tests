import calls { Edit, ExportCall, Seen }
import json { Json }
import server/access_test { Customer }
import server/scenarios { TestClient, anonymous }
import server/two_worlds
import ./book { Place }
import ./chapters
import ./main { play }
import ./manuscript
import ./names
import ./people
import ./requests
import ./reviews
import ./revisions
import ./roadside { Answers }
import ./sample
import ./texts
import ./helpers/accounts { invited, joined, signed_in }
import ./helpers/respelling { correction_preview }
import ./helpers/team { approval, case_seen_by, refusal, rejection }

// This fails if a user can see or change what's another's, or use what isn't for their role. It
// finds each export by itself. What the team is meant to share is listed here.
test "each route keeps users apart" with scenarios {
  set_time_limit(5m)
  access_test.run(play_with_book, set_up_users, [
    :shared("/_calls/account/join"),
    :shared("/_calls/reset/*"),
    :shared("/_calls/chapters/*"),
    :shared("/_calls/names/list"),
    :shared_input("/_calls/roadside/*", "place_id"),
  ])
}

// The claims say that no other role is answered. This says that each role that should be is.
test "each role is answered by just the queries that it may use" with scenarios {
  play(() => {
    crew = team.assemble()
    (id, place_id) = (crew.ask("Cholverley", "CHOW-lee"), crew.place_id("Quernhowe"))
    people = [
      ("waiting", joined("wendy")),
      ("narrator", copy crew.narrator),
      ("researcher", copy crew.researcher),
      ("author", copy crew.author),
      ("producer", copy crew.producer),
      ("admin", copy crew.admin),
    ]

    (readers, insiders) =
      ("narrator researcher author producer admin", "researcher author producer admin")
    expect answered(people, Server.chapters.contents()) == readers
    expect answered(people, Server.chapters.script(1)) == readers
    expect answered(people, Server.chapters.retakes()) == readers
    expect answered(people, Server.names.list()) == readers
    expect answered(people, Server.requests.list()) == insiders
    expect answered(people, Server.requests.waiting_count()) == insiders
    expect answered(people, Server.requests.detail(id)) == insiders
    expect answered(people, Server.reviews.review(id)) == insiders
    expect answered(people, Server.revisions.begin(id)) == "researcher"
    expect answered(people, Server.roadside.choices()) == "researcher"
    expect answered(people, Server.roadside.prompt(place_id)) == "researcher"
    expect answered(people, Server.manuscript.book_title()) == "producer admin"
    expect answered(people, Server.manuscript.preview_place("Ure", :water)) == "producer admin"
    expect answered(people, correction_preview(crew, "Quernhowe", "Quernhow")) == "producer admin"
    expect answered(people, Server.texts.open(1)) == "producer admin"
    expect answered(people, Server.texts.preview(1, "[p. 1]")) == "producer admin"
    expect answered(people, Server.people.list()) == "admin"

    shown_cost = people[2..].filter(person => case_seen_by(person.1, id).cost is not none)
    expect shown_cost.map(person => person.0) == ["producer", "admin"]
  })
}

fn answered<T: Owned + Copy + Json>(people: [(Str, TestClient)], call: ExportCall<T>) -> Text {
  served = people.filter(person => refusal(person.1, call).is_empty())
  served.map(person => person.0).join(" ")
}

// The first test lets a `:shared` route send anything. This one plays a scene twice, changing only
// a secret, and fails if any route then sends an outsider something different.
test "only an admin can tell what a member's email address is" with scenarios {
  set_time_limit(5m)
  two_worlds.run(play, worlds => {
    (admin, (bo, _)) = (signed_in("admin"), invited("bo", :producer))
    _ = worlds.secretly_either(
      owner: admin,
      outsiders: [bo, anonymous()],
      () => admin.post_call(Server.people.invite("Ann", "ann@example.com", :author)),
      () => admin.post_call(Server.people.invite("Ann", "amy@example.com", :author)),
    )
  })
}

// What a role may use comes after `except`, so that a route that's added later is refused too.
const refused_while_waiting = "/_calls/* except {own_account}"

const refused_to_narrator =
  "/_calls/* except {own_account} /_calls/booth/* /_calls/chapters/* /_calls/names/*"

const own_account = "/_calls/account/* /_calls/reset/* /_calls/session /_calls/sign_out"

fn play_with_book(scene: fn()) {
  play(() => {
    signed_in("admin").send(Server.sample.load())
    scene()
  })
}

// This is called for each of two users, on one server.
fn set_up_users(name: Str) -> Customer {
  (newcomer, signed_out, admin) = (joined("new-{name}"), joined("old-{name}"), signed_in("admin"))
  expect signed_out.post("/_calls/sign_out", "").status() == 204
  (researcher, _) = invited(name, :researcher)
  (author, _) = invited("author-{name}", :author)
  (producer, _) = invited("producer-{name}", :producer)
  (narrator, _) = invited("narrator-{name}", :narrator)
  (leaver, leaver_id) = invited("left-{name}", :admin)
  (approved, returned) = (make_request(researcher, name), make_request(researcher, name))
  author.send(approval(author, approved))
  author.send(rejection(author, returned))
  shown = researcher.send(Server.revisions.begin(approved))
  researcher.send(
    Server.revisions.save(approved, Seen.of(shown.response), Seen.of(0), shown.versions[0])
  )
  entry = copy producer.send(Server.names.list())[0]
  place = Place { name: entry.name, kind: entry.kind }
  _ = producer.send(Server.manuscript.preview_correction(entry.id, Edit.of(place, place)))
  Customer {
    people: [researcher],
    staff: [copy admin, author, producer, copy narrator],  // They may see every user's data.
    staff_only: [
      "/_calls/people/*", "/_calls/booth/*", "/_calls/manuscript/*", "/_calls/sample/*",
      "/_calls/texts/*",
      "/_calls/reviews/approve", "/_calls/reviews/send_back",
    ],
    refused: [
      (signed_out, "/_calls/account/me"),
      (newcomer, refused_while_waiting),
      (narrator, refused_to_narrator),
    ],
    leavers: [(leaver, admin.new_call(Server.people.set_disabled(leaver_id, true)))],
  }
}

// Each user asks about a name of their own, since a name has only one pending request.
fn make_request(researcher: TestClient, name: Str) -> Text {
  free = researcher.send(Server.roadside.choices()).first_where(it => it.standing is :to_ask)
    else panic("the sample has enough names")
  researcher.send(Server.roadside.submit(free.id, Answers {
    sounds: "kee fel",
    stress: 0,
    source: "A friend of {name}",
  }))
}
