// What happens when people act at the same moment, or the server fails in the middle.
import tasks
import server/scenarios
import ./main { play }
import ./manuscript
import ./previews
import ./requests
import ./roadside
import ./texts
import ./helpers/accounts { invited }
import ./helpers/pasting { border_text, own_sentences, paste_text, text_save }
import ./helpers/recording { lines_of, recording_of, retake_pages }
import ./helpers/respelling { correcting, correction_preview, was_corrected }
import ./helpers/team { approval, as_returned, case_seen_by, refusal, rejection, request_edit }

with scenarios

test "of three researchers who send the same name at once, one gets through" {
  play(() => {
    crew = team.assemble()
    researchers = [copy crew.researcher, invited("Bo", :researcher).0, invited("Cy", :researcher).0]
    sending = Server.roadside.submit(crew.place_id("Quernhowe"), team.answers("KWER-noo"))
    simulate(only: [], () => {
      refusals = tasks.map_index(3, i => refusal(researchers[i], sending))
      told = "A request for Quernhowe is already waiting for approval."
      expect refusals.sorted() == ["", told, told]
      expect crew.author.send(Server.requests.list()).size == 1
    })
  })
}

test "when an edit races final approval, what's in force is only ever what both approved" {
  play(() => {
    crew = team.assemble()
    id = crew.ask("Cholverley", "CHOW-lee")
    crew.author.send(approval(crew.author, id))
    (approving, editing) =
      (approval(crew.producer, id), request_edit(id, "CHUM-lee", :author_approved))
    simulate(only: [], () => {
      refusals = tasks.map_index(2, i => {
        if i == 0 { refusal(crew.producer, approving) } else { refusal(crew.researcher, editing) }
      })

      case = case_seen_by(crew.producer, id)
      if refusals[0].is_empty() {
        expect refusals[1] == "This request has already been approved."
        expect case.in_force?.text() == "CHOW-lee" and case.status is :approved
      } else {
        expect refusals == ["This request is waiting for the author.", ""]
        expect case.in_force is none and case.status is :with_author
      }
    })
  })
}

test "when one producer approves as another returns, only one of them counts" {
  play(() => {
    (crew, (bo, _)) = (team.assemble(), invited("Bo", :producer))
    id = crew.ask("Marlsthwaite", "MAR-slit")
    crew.author.send(approval(crew.author, id))
    (producers, verdicts) =
      ([copy crew.producer, copy bo], [approval(crew.producer, id), rejection(bo, id)])
    simulate(only: [], () => {
      refusals = tasks.map_index(2, i => refusal(producers[i], verdicts[i]))
      expect refusals.count(message => message.is_empty()) == 1
      expected: List<Int> = if refusals[0].is_empty() { [14, 23] } else { [] }
      expect retake_pages(crew.narrator) == expected
    })
  })
}

test "when a resent request races a new one for its name, only one is pending" {
  play(() => {
    (crew, (bo, _)) = (team.assemble(), invited("Bo", :researcher))
    id = crew.ask("Quernhowe", "KWER-noo")
    crew.author.send(rejection(crew.author, id))
    resending = request_edit(id, "kwer-NOO", as_returned)
    sending = Server.roadside.submit(crew.place_id("Quernhowe"), team.answers("KERN-how"))
    simulate(only: [], () => {
      refusals = tasks.map_index(2, i => {
        if i == 0 { refusal(crew.researcher, resending) } else { refusal(bo, sending) }
      })

      expect refusals.sorted() == ["", "A request for Quernhowe is already waiting for approval."]
      expect crew.author.send(Server.requests.waiting_count()) == 1
    })
  })
}

test "when the narrator's marks race final approval, the later one is told to look again" {
  play(() => {
    crew = team.assemble()
    id = crew.ask("Sleaghyll", "SLEE-gil")
    crew.author.send(approval(crew.author, id))
    (approving, marking) = (approval(crew.producer, id), recording_of(crew.narrator, 6))
    simulate(only: [], () => {
      refusals = tasks.map_index(2, i => {
        if i == 0 { refusal(crew.producer, approving) } else { refusal(crew.narrator, marking) }
      })

      case = case_seen_by(crew.producer, id)
      if refusals[0].is_empty() {
        expect refusals[1].contains("changed since you saw them")
        expect case.status is :approved and case.cost?.to_record == 2
      } else {
        expect refusals == ["This has changed since you saw it. Look again before you decide.", ""]
        expect case.status is :with_producer and case.cost?.retakes == 2
      }
    })
  })
}

test "final approval is saved once and whole, even if the server crashes or its disk fails" {
  set_time_limit(2m)
  play(() => {
    crew = team.assemble()
    id = crew.ask("Marlsthwaite", "MAR-slit")
    crew.author.send(approval(crew.author, id))
    (producer, approving) =
      (crew.producer.with_header("idempotency-key", "once"), approval(crew.producer, id))
    _ = simulate(() => producer.post_call(approving))
    producer.send(approving)
    expect retake_pages(crew.narrator) == [14, 23]
    expect crew.producer.send(Server.requests.detail(id)).history.size == 3
  })
}

test "of two texts that are confirmed at once, one is saved" {
  play(() => {
    crew = team.assemble()
    (people, drafts) =
      ([copy crew.producer, copy crew.admin], [border_text.text(), own_sentences(6)])
    confirming = [text_save(people[0], 6, drafts[0]), text_save(people[1], 6, drafts[1])]
    simulate(only: [], () => {
      refusals = tasks.map_index(2, i => refusal(people[i], confirming[i]))
      expect refusals.sorted() == ["", previews.has_changed]
      winner = Int(refusals[1].is_empty())
      expect crew.admin.send(Server.texts.open(6)).text == drafts[winner]
      expect lines_of(crew, 6).size == [5, 4][winner]
    })
  })
}

test "when a text races a name that it mentions, the later one needs a fresh preview" {
  play(() => {
    crew = team.assemble()
    confirming = [
      text_save(crew.producer, 6, "[p. 1] We slept at Hope."),
      Server.manuscript.add_place("Hope", :village),
    ]
    people = [copy crew.producer, copy crew.admin]
    simulate(only: [], () => {
      expect tasks.map_index(2, i => refusal(people[i], confirming[i])).sorted()
        == ["", previews.has_changed]
    })
  })
}

test "when a text that drops a line races its mark, nothing on tape is lost" {
  play(() => {
    crew = team.assemble()
    (confirming, marking) = (text_save(crew.producer, 6, "[p. 1]"), recording_of(crew.narrator, 6))
    simulate(only: [], () => {
      refusals = tasks.map_index(2, i => {
        if i == 0 { refusal(crew.producer, confirming) } else { refusal(crew.narrator, marking) }
      })

      expect refusals.count(message => message.is_empty()) == 1
      expect lines_of(crew, 6).size == if refusals[1].is_empty() { 4 } else { 0 }
    })
  })
}

test "a text and its lines are saved once and whole, even if the server crashes or its disk fails" {
  set_time_limit(2m)
  play(() => {
    crew = team.assemble()
    (producer, confirming) = (
      crew.producer.with_header("idempotency-key", "once"),
      text_save(crew.producer, 6, border_text),
    )
    _ = simulate(() => producer.post_call(confirming))
    producer.send(confirming)
    expect crew.admin.send(Server.texts.open(6)).text == border_text
    expect lines_of(crew, 6).map(line => line.page) == [93, 98, 98, 98, 98]
  })
}

test "of two corrections of one name at once, one is saved" {
  play(() => {
    crew = team.assemble()
    (people, spellings) = ([copy crew.producer, copy crew.admin], ["Sleaghill", "Sleagill"])
    (id, sending) =
      (crew.place_id("Sleaghyll"), spellings.map(to => correcting(crew, "Sleaghyll", to)))
    simulate(only: [], () => {
      refusals = tasks.map_index(2, i => refusal(people[i], sending[i]))
      expect refusals.sorted() == ["", was_corrected]
      expect crew.place_id(spellings[Int(refusals[1].is_empty())]) == id
    })
  })
}

test "when two corrections and a new name race for one spelling, one gets it" {
  play(() => {
    crew = team.assemble()
    sending = [correcting(crew, "Sleaghyll", "Hope"), correcting(crew, "Quernhowe", "HOPE")]
    adding = Server.manuscript.add_place("hope", :village)
    simulate(only: [], () => {
      refusals = tasks.map_index(3, i => {
        if i < 2 { refusal(crew.producer, sending[i]) } else { refusal(crew.admin, adding) }
      })

      told = "That name is in the book already."
      expect refusals.sorted() == ["", told, told]
    })
  })
}

test "a correction and its lines are saved once and whole, even if the server crashes" {
  set_time_limit(2m)
  play(() => {
    crew = team.assemble()
    _ = paste_text(crew, 6, "[p. 1] Quernhowe. [p. 2] Quernhow.")
    shown = crew.producer.send(correction_preview(crew, "Quernhowe", "Quernhow"))
    producer = crew.producer.with_header("idempotency-key", "once")
    confirming = correcting(crew, "Quernhowe", "Quernhow", shown.stamp)
    _ = simulate(() => producer.post_call(confirming))
    _ = producer.send(confirming)
    expect lines_of(crew, 6).map(line => (line.page, line.name)) == [(2, "Quernhow")]
  })
}
