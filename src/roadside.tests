import test_tabs { css, role }
import server/scenarios { kill, start, wait }
import ./main { play }
import ./requests
import ./helpers/accounts { invited }
import ./helpers/pasting { add_name, own_sentences, paste_text }
import ./helpers/phone { give_answers, names_in, skip_to_read_back }
import ./helpers/team { refusal }

with scenarios

test "a researcher sends a pronunciation, one question at a time" with test_tabs {
  play(() => {
    tab = team.assemble().researcher.open_tab("/")
    expect names_in(tab, "to_ask")[..3] == ["Ulverhaugh", "Keigh Fell", "Marlsthwaite"]
    tab.type("Find a name", "CHOL")
    expect names_in(tab, "to_ask") == ["Cholverley"]
    tab.click("Cholverley")
    give_answers(tab, "Chow lee", "lee", "Mrs Oake at the shop")
    expect tab.texts(css(".spoken")) == ["chow-LEE"]
      and tab.is_visible("Told by Mrs Oake at the shop")
    tab.click("Send")
    expect tab.is_visible("Sent to the author")
    tab.click("Next name")
    expect names_in(tab, "pending") == ["Cholverley"] and names_in(tab, "to_ask").size == 11
  })
}

test "she can't go on without an answer, and new sounds need a new stress" with test_tabs {
  play(() => {
    crew = team.assemble()
    tab = crew.researcher.open_tab("/ask/{crew.place_id("Keigh Fell")}?step=confirm")
    expect tab.is_visible("How does it sound?") and tab.is_disabled("Next")
    tab.type(role(:field), "k33 fel")
    expect tab.is_visible("Use only letters, with a space between syllables.")
      and tab.is_disabled("Next")
    tab.type(role(:field), "kee fel")
    expect tab.is_visible("How does it sound?")
    tab.click("Next")
    expect tab.is_disabled("Next")
    tab.click("fel")
    tab.click("Back")
    tab.type(role(:field), "kee uth fel")
    tab.click("Next")
    expect tab.texts(css(".syllables button")) == ["kee", "uth", "fel"] and tab.is_disabled("Next")
  })
}

test "someone she has asked before is one tap away" with test_tabs {
  play(() => {
    crew = team.assemble()
    crew.settle("Keigh Fell", "KEETH-fel")
    _ = crew.ask("Sleaghyll", "SLEE-gil")
    tab = crew.researcher.open_tab("/ask")
    expect names_in(tab, "settled") == ["Keigh Fell"] and tab.texts(css(".spoken")) == ["KEETH-fel"]
    tab.click("Quernhowe")
    tab.type(role(:field), "kwer noo")
    tab.click("Next")
    tab.click("kwer")
    tab.click("Next")
    tab.click("Tom at the ford")
    tab.click("Next")
    expect tab.is_visible("Told by Tom at the ford")
  })
}

test "she's offered the last three people who told her, each once" with test_tabs {
  play(() => {
    crew = team.assemble()
    choices = crew.researcher.send(Server.roadside.choices())
    for at, source in ["Ann".text(), "Bo", "Cy", "Ann", "Di"] {
      given = Answers { sounds: "kee fel", stress: 0, source }
      _ = crew.researcher.send(Server.roadside.submit(choices[at].id, given))
    }

    tab = crew.researcher.open_tab("/ask/{choices[5].id}")
    tab.type(role(:field), "bruh pyke")
    for button in ["Next", "bruh", "Next"] { tab.click(button) }
    expect tab.texts(css("h1, .stack > button")) == ["Who told you?", "Di", "Ann", "Cy"]
  })
}

test "a name with no lines is last in her list, until a text says where the walk reaches it"
    with test_tabs {
  play(() => {
    crew = team.assemble()
    add_name(crew.producer, "Aughill")
    tab = crew.researcher.open_tab("/ask")
    expect names_in(tab, "to_ask")[11..] == ["Saltmarishe", "Aughill"]
    _ = paste_text(crew, 1, "[p. 2] We set out from Aughill. {own_sentences(1)}")
    tab.reload()
    expect names_in(tab, "to_ask")[..2] == ["Aughill", "Ulverhaugh"]
  })
}

test "a double tap on the last Next doesn't send what she hasn't read back" with test_tabs {
  play(() => {
    crew = team.assemble()
    tab = crew.researcher.open_tab("/ask/{crew.place_id("Wymersham")}")
    give_answers(tab, "wim zum", "wim", "The chapel keeper")
    tab.click("Back")
    tab.double_click("Next")
    expect crew.author.send(Server.requests.list()).is_empty()
    expect tab.is_visible("Is this right?")
  })
}

test "a double tap moves on by one screen, on any question of a request or an edit" with test_tabs {
  set_time_limit(2m)
  play(() => {
    crew = team.assemble()
    tab = crew.researcher.open_tab(
      if each(true, false) {
        "/ask/{crew.place_id("Wymersham")}"
      } else {
        "/requests/{crew.ask("Wymersham", "WY-mer-sham")}/edit"
      }
    )

    give_answers(tab, "wim zum", "wim", "The chapel keeper")
    for _ in 0..3 { tab.click("Back") }
    saved = crew.author.send(Server.requests.list())
    for question in ["Tap the stressed syllable", "Who told you?", "Is this right?"] {
      tab.double_click("Next")
      expect tab.texts(css("h1")) == [question]
    }

    expect crew.author.send(Server.requests.list()) == saved
    tab.double_click("Send")
    expect tab.is_visible("Sent to the author") or tab.is_visible("With the author")
    expect crew.author.send(Server.requests.list()).map(it => it.proposal.pronunciation.text())
      == ["WIM-zum"]
  })
}

test "her answers outlast a lost signal and a reload, and are sent once" with test_tabs {
  play(() => {
    crew = team.assemble()
    tab = crew.researcher.open_tab("/ask/{crew.place_id("Wymersham")}")
    tab.set_network(:offline)
    give_answers(tab, "wim zum", "wim", "The chapel keeper")
    tab.click("Send")
    wait(1m)
    expect tab.has_text(css("body"), "can't be reached")
    tab.set_network(:ok)
    if each(true, false) {
      tab.reload()
    } else {
      tab.visit("/ask")
      tab.click("Wymersham")
      skip_to_read_back(tab)
    }

    expect tab.texts(css(".spoken")) == ["WIM-zum"]
    tab.set_network(:lost_reply(1))
    tab.click("Send")
    wait(45s)
    expect tab.is_visible("Sent to the author")
    expect crew.author.send(Server.requests.list()).size == 1
  })
}

test "a name has one pending request at a time, even after a restart" {
  play(() => {
    (crew, (bo, _)) = (team.assemble(), invited("Bo", :researcher))
    _ = crew.ask("Keigh Fell", "KEETH-fel")
    kill()
    start([])
    again = Server.roadside.submit(crew.place_id("Keigh Fell"), team.answers("kee-FEL"))
    expect bo.send(again) fails e
      and e.message == "A request for Keigh Fell is already waiting for approval."
    expect bo.send(Server.roadside.choices())[1].standing is :pending_for_another
  })
}

test "the server refuses what the page wouldn't send" {
  play(() => {
    crew = team.assemble()
    (keigh, good) = (crew.place_id("Keigh Fell"), team.answers("KEETH-fel"))
    expect crew.researcher.send(Server.roadside.submit(keigh, Answers {
      ..good,
      stress: 2,
    })) fails e and e.message == "Tap the syllable that's stressed."

    expect refusal(crew.researcher, Server.roadside.submit(keigh, Answers {
      ..good,
      sounds: "k33",
    })) == "Use only letters, with a space between syllables."

    expect crew.researcher.send(Server.roadside.submit("nowhere", good)) fails e
      and e.kind is :not_found
    for other in [crew.admin, crew.author, crew.producer, crew.narrator] {
      expect other.send(Server.roadside.submit(keigh, good)) fails e and e.kind is :forbidden
    }
  })
}
