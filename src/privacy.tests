// These play a scene twice, changing only a secret, and then call every route as the narrator. So
// they cover a route that's added later, which the proofs wouldn't.
import server/scenarios { Reply, TestClient, anonymous }
import server/two_worlds
import ./main { play }
import ./manuscript
import ./helpers/accounts { invited }
import ./helpers/pasting { text_save }
import ./helpers/recording { recording_of, retake_pages }
import ./helpers/team { Team, approval, case_seen_by, rejection, request_edit }

with scenarios

// What happens to a request, short of final approval.
type Course = with_author | with_producer | returned | edited | sent_again | withdrawn

fn follow(crew: Team, id: Str, course: Course) {
  if course is :with_author { return }
  crew.author.send(approval(crew.author, id))
  if course is :returned | :sent_again { crew.producer.send(rejection(crew.producer, id)) }
  if course is :edited | :sent_again {
    shown = crew.researcher.send(Server.revisions.begin(id)).response
    crew.researcher.send(request_edit(id, "uh-VER-uh", shown))
  }

  if course is :withdrawn {
    seen = Seen.of(case_seen_by(crew.researcher, id).proposal)
    crew.researcher.send(Server.revisions.withdraw(id, seen))
  }
}

// The narrator goes on working, with calls whose parts have to agree, which two_worlds can't make
// up. A line is added too, since its id might count the requests that came before it.
fn carry_on(crew: Team) {
  crew.producer.send(
    Server.manuscript.add_line(1, crew.place_id("Ulverhaugh"), 5, "Ulverhaugh again.")
  )
  marked = crew.narrator.send(recording_of(crew.narrator, 1))
  crew.narrator.send(Server.booth.undo(Seen.of(marked.filter(line => line.can_undo))))
}

test "the narrator can't tell that there's a request until it has final approval" {
  set_time_limit(10m)
  course = each(Course.all)
  two_worlds.run(play, worlds => {
    crew = team.assemble()
    crew.settle("Ulverhaugh", "OOL-ver-huff")
    sending = Server.roadside.submit(crew.place_id("Ulverhaugh"), team.answers("UH-ver-uh"))
    _ = worlds.secretly(owner: crew.researcher, outsiders: [crew.narrator, anonymous()], () => {
      reply = crew.researcher.post_call(sending)
      pending = crew.author.send(Server.requests.list()).filter(it => it.status is :with_author)
      follow(crew, pending[0].id, course)
      reply
    })

    carry_on(crew)
  })
}

// Has another narrator put Quernhowe on tape, as a guess if `written` is none.
fn misread(crew: Team, stand_in: TestClient, written: Str?) -> Reply {
  if written is some(way) { crew.settle("Quernhowe", way) }
  for chapter in [6, 7] { _ = stand_in.send(recording_of(stand_in, chapter)) }
  crew.producer.post_call(Server.requests.waiting_count())
}

test "the narrator can't tell how a line that needs a retake is on tape" {
  set_time_limit(10m)
  other: Str? = each(some("KERN-how"), none)
  two_worlds.run(play, worlds => {
    (crew, (stand_in, _)) = (team.assemble(), invited("Sam", :narrator))
    _ = worlds.secretly_either(
      owner: crew.producer,
      outsiders: [crew.narrator, anonymous()],
      () => misread(crew, stand_in, "KWERN-ow"),
      () => misread(crew, stand_in, other),
    )

    // Both of its lines then need retakes. One gets its retake, and keeps the secret for an undo.
    crew.settle("Quernhowe", "KWER-noo")
    _ = crew.narrator.send(recording_of(crew.narrator, 6))
    expect retake_pages(crew.narrator) == [112]
  })
}

test "only those who edit the book can tell what a text says between its lines" {
  set_time_limit(10m)
  two_worlds.run(play, worlds => {
    crew = team.assemble()
    _ = worlds.secretly_either(
      owner: crew.producer,
      outsiders: [crew.narrator, crew.researcher, crew.author, anonymous()],
      () => crew.producer.post_call(text_save(crew.producer, 6, "[p. 1] It rained. Quernhowe.")),
      () => crew.producer.post_call(
        text_save(crew.producer, 6, "[p. 1] He was the thief. Quernhowe. Oh.")
      ),
    )
  })
}

// Only the sample book can have a way on tape that nobody ever approved.
test "nothing from the studio's log reaches the narrator" {
  play(() => {
    crew = team.assemble()
    if each(false, true) { crew.settle("Marlsthwaite", "MAR-slit") }
    narrator = crew.narrator
    replies = [
      narrator.post_call(Server.names.list()),
      narrator.post_call(Server.chapters.contents()),
      narrator.post_call(Server.chapters.retakes()),
      narrator.post_call(Server.chapters.script(1)),
      narrator.post_call(recording_of(narrator, 1)),
      narrator.post_call(Server.chapters.script(1)),
    ]

    // Marlsthwaite is on tape as MARLZ-thwayt.
    expect replies.all(
      reply => reply.status() == 200 and not reply.body.lower_ascii().contains("thwayt")
    )
    id = crew.ask("Marlsthwaite", "MAH-slut")
    expect crew.producer.post_call(Server.reviews.review(id)).contains("thwayt")
  })
}
