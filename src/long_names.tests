// Place names can be long and have no spaces, and a phone is narrow.
import test_tabs { css, role }
import server/scenarios
import ./main { play }
import ./manuscript
import ./helpers/pasting { paste_text }
import ./helpers/recording { recording_of }
import ./helpers/respelling { correcting, save_correction, type_correction }
import ./helpers/team { approval }

with scenarios, test_tabs

test "a long name fits on its request's screen" {
  play(() => {
    crew = team.assemble()
    crew.producer.send(Server.manuscript.add_place("Muckanaghederdauhaulia", :village))
    tab = crew.researcher.open_tab("/requests/{crew.ask("Muckanaghederdauhaulia", "MUCK-an-ah")}")
    tab.resize(360, 700)
    expect not tab.overflows_horizontally(css("html"))
  })
}

test "the longest name that's allowed fits on every screen that shows it" {
  set_time_limit(2m)
  play(() => {
    (crew, name) = (team.assemble(), "Llanfairpw".repeat(6))
    crew.producer.send(Server.manuscript.add_place(name, :village))
    crew.producer.send(Server.manuscript.add_chapter(name))
    place_id = crew.place_id(name)
    crew.producer.send(Server.manuscript.add_line(8, place_id, 130, "I came to {name}."))
    _ = crew.narrator.send(recording_of(crew.narrator, 8))
    crew.settle(name, "HLAN-vire")
    id = crew.ask(name, "hlan-VIRE")
    crew.author.send(approval(crew.author, id))

    shared: List<Text> = ["/names", "/chapters", "/chapters/8", "/retakes"]
    requests: List<Text> = ["/requests", "/requests/{id}"]
    var too_wide = List<Text>()
    for (person, addresses) in [
      (
        copy crew.researcher,
        shared + requests + ["/ask", "/ask/{place_id}", "/requests/{id}/edit"],
      ),
      (copy crew.producer, shared + requests + ["/chapters/edit", "/chapters/8/text"]),
      (copy crew.narrator, copy shared),
    ] {
      tab = person.open_tab("/")
      tab.resize(360, 700)
      for address in addresses {
        tab.visit(address)
        if tab.overflows_horizontally(css("html")) { too_wide.push(address) }
      }
    }

    expect too_wide == []
  })
}

test "the longest name fits among her unsent answers, and in the narrator's question" {
  play(() => {
    (crew, name) = (team.assemble(), "Llanfairpw".repeat(6))
    crew.producer.send(Server.manuscript.add_place(name, :village))
    crew.producer.send(Server.manuscript.add_line(7, crew.place_id(name), 130, name))
    crew.settle(name, "HLAN-vire")
    phone = crew.researcher.open_tab("/ask/{crew.place_id(name)}")
    phone.resize(360, 700)
    phone.type(role(:field), name)
    phone.click("Back")
    expect phone.is_visible("Not sent yet") and not phone.overflows_horizontally(css("html"))

    tab = crew.narrator.open_tab("/chapters/7")
    tab.resize(360, 700)
    tab.click("Mark recorded: {name} on page 130")
    expect not tab.overflows_horizontally(css("dialog"))
  })
}

test "the longest name fits in a preview, a refusal, and a line that's no longer in the text" {
  play(() => {
    (crew, name) = (team.assemble(), "Llanfairpw".repeat(6))
    _ = paste_text(crew, 1, "[p. 1] {name}.")
    tab = crew.producer.open_tab("/chapters/edit")
    tab.resize(360, 700)
    tab.type("New name", name)
    tab.click("Add name")
    expect not tab.overflows_horizontally(css("dialog"))
      and not tab.overflows_horizontally(css(".preview-lines"))
    tab.click("Save")

    tab.visit("/chapters/1/text")
    tab.type("The chapter's text", name)
    tab.click("Preview")
    expect tab.count(css(".field-error")) == 1 and not tab.overflows_horizontally(css("html"))

    _ = paste_text(crew, 1, "[p. 1]")
    phone = crew.narrator.open_tab("/chapters/1")
    phone.resize(360, 700)
    expect not phone.overflows_horizontally(css("html"))
    phone.click("Off the tape: {name} on page 1")
    expect not phone.overflows_horizontally(css("dialog"))
  })
}

test "the longest name fits in an overtaken correction, with the choice of which to keep" {
  play(() => {
    (crew, name) = (team.assemble(), "Llanfairpw".repeat(6))
    tab = type_correction(crew.producer, "Quernhowe", "Quernhow")
    tab.resize(360, 700)
    _ = crew.admin.send(correcting(crew, "Quernhowe", name))
    save_correction(tab)
    expect tab.is_visible("Keep mine") and not tab.overflows_horizontally(css("html"))
    expect not tab.overflows_horizontally(css(".correction .grow > small"))
  })
}

test "on a phone, each name's Correct is on the right, and beside any Remove" {
  play(() => {
    crew = team.assemble()
    for name in ["Aughill".text(), "Llanfairpw".repeat(6)] {
      crew.producer.send(Server.manuscript.add_place(name, :village))
    }

    tab = crew.producer.open_tab("/chapters/edit")
    tab.resize(360, 640)
    usual = tab.bounding_box("Correct Ulverhaugh")
    expect tab.bounding_boxes(css("button", text: "Correct")).all(box => box.x == usual.x)
    expect tab.bounding_box("Correct Pen Gwaelog").y == tab.bounding_box("Remove Pen Gwaelog").y
    expect not tab.overflows_horizontally(css("html"))
  })
}
