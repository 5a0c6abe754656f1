// Plays generated moves about the sample book's Ulverhaugh, and compares the server with a plain
// model. team_model.tests starts from an empty book, so only this has lines that are on tape in
// known ways which nobody has approved. A list of moves that fails here is also shrunk.
import server/scenarios
import ./main { play }
import ./names
import ./revisions
import ./roadside
import ./helpers/recording { recording_of, retake_pages }
import ./helpers/team { Team, approval, case_seen_by, refusal, rejection, request_edit }

// The first two are how the sample has Ulverhaugh on tape.
table Way | written: Str {
  first   | "UL-ver-haw"
  second  | "OOL-ver-huff"
  third   | "UH-ver-uh"
}

type Move =
  | propose(Way)
  | author_approves
  | producer_approves
  | both_approve
  | is_returned
  | chapter_1_is_read

// `approvals` is none unless a request is pending. `tape` has the recorded lines, by page.
data Model {
  proposed: Way = :first,
  approvals: Int? = none,
  in_force: Way? = none,
  tape: List<(Int, Way)> = [
    (3, :first), (4, :first), (9, :first), (22, :first), (60, :second), (66, :second),
  ],
}

fn Model.pages_unlike(self, way: Way) -> List<Int> {
  @tape.filter(line => line.1 != way).map(line => line.0)
}

fn Model.apply(edit self, move: Move) {
  match move {
    :propose(way) => if way != @in_force and (@approvals is none or way != @proposed) {
      @proposed = way
      @approvals = 0
    }
    :author_approves => if @approvals == 0 { @approvals = 1 }
    :producer_approves => if @approvals == 1 {
      @in_force = @proposed
      @approvals = none
    }
    :both_approve => {
      @apply(:author_approves)
      @apply(:producer_approves)
    }
    :is_returned => @approvals = none
    :chapter_1_is_read => for edit line in @tape {
      if line.0 < 10 { line.1 = @in_force else line.1 }
    }
  }
}

// Makes the move whether or not it should be allowed. `id` is the latest request's.
fn make(crew: Team, edit id: Text, move: Move) {
  match move {
    :propose(way) => {
      case = case_seen_by(crew.author, id)
      if case.status is :approved {
        submitting = Server.roadside.submit(crew.place_id("Ulverhaugh"), team.answers(way.written))
        id = crew.researcher.send(submitting) catch _ { return }
      } else {
        shown = crew.researcher.send(Server.revisions.begin(id))
        editing = request_edit(id, way.written, shown.response, shown.versions.size - 1)
        _ = refusal(crew.researcher, editing)
      }
    }
    :author_approves => _ = refusal(crew.author, approval(crew.author, id))
    :producer_approves => _ = refusal(crew.producer, approval(crew.producer, id))
    :both_approve => {
      make(crew, edit id, :author_approves)
      make(crew, edit id, :producer_approves)
    }
    :is_returned => for person in [crew.author, crew.producer] {
      _ = refusal(person, rejection(person, id))
    }
    :chapter_1_is_read => _ = crew.narrator.send(recording_of(crew.narrator, 1))
  }
}

test "the list, the retakes and the producer's count match a plain model" (moves: [Move; 12])
    with scenarios {
  set_time_limit(3m)
  play(() => {
    crew = team.assemble()
    var id = crew.ask("Ulverhaugh", "UH-ver-uh")
    var model = Model { proposed: :third, approvals: 0 }
    for move in moves {
      make(crew, edit id, move)
      model.apply(move)

      listed = crew.narrator.send(Server.names.list()).filter_map(entry => entry.say?.text())
      expect listed.first() == model.in_force?.written and listed.size <= 1
      retakes: List<Int> = if model.in_force is some(way) { model.pages_unlike(way) } else { [] }
      expect retake_pages(crew.narrator) == retakes
      if model.approvals is not none {
        expect case_seen_by(crew.producer, id).cost?.retakes
          == model.pages_unlike(model.proposed).size
      }
    }
  })
}
