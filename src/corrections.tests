// Correcting a name's spelling and its kind.
import calls { Edit }
import test_tabs { css }
import server/scenarios { kill, start, wait }
import ./book { Place }
import ./main { play }
import ./manuscript
import ./names { Entry }
import ./requests
import ./helpers/accounts { joined }
import ./helpers/phone { back_to_list, give_answers, names_in, send_as_they_are }
import ./helpers/recording { lines_of, retake_pages, say_how_read }
import ./helpers/respelling {
  correcting, save_correction, saved_place, type_correction, was_corrected,
}
import ./helpers/team { Team, approval, case_seen_by, refusal, rejection }

with scenarios, test_tabs

const has_heard =
  "That wasn't saved, because this has changed since you opened it. Please check it and try again."

fn entries(crew: Team) -> List<Entry> { crew.narrator.send(Server.names.list()) }

fn bold_in(crew: Team, chapter: Int) -> List<Text> {
  crew.narrator.open_tab("/chapters/{chapter}").texts(css(".quotation b"))
}

test "a corrected name keeps its pronunciation and its request, and frees its old spelling" {
  play(() => {
    crew = team.assemble()
    crew.producer.send(Server.manuscript.add_place("Auhgill", :hill))
    id = crew.place_id("Auhgill")
    request = crew.ask("Auhgill", "AW-gil")
    crew.give_both_approvals(request)
    history = copy crew.author.send(Server.requests.detail(request)).history
    wait(24h)
    tab = type_correction(crew.producer, "Auhgill", "Aughill")
    tab.type("Kind of Auhgill", "Hamlet")
    save_correction(tab)
    expect tab.is_visible("Correct Aughill") and tab.count(css(".correction")) == 0

    expect refusal(crew.producer, Server.manuscript.add_line(7, id, 1, "We came to Aughill.")) == ""
    crew.producer.send(Server.manuscript.add_place("Auhgill", :hill))
    if each(false, true) {
      kill()
      start([])
    }

    expect refusal(crew.producer, Server.manuscript.add_line(7, id, 2, "We came to Auhgill."))
      == "That line doesn't mention Aughill."
    sheet = crew.narrator.open_tab("/names")
    expect sheet.texts(css("tbody td")) == ["Aughill", "AW-gil", "7", "Mar 1, 2027", "0"]
    expect sheet.texts(css(".unsettled strong")).has("Auhgill") and crew.place_id("Auhgill") != id

    desk = crew.author.open_tab("/requests")
    expect desk.texts(css(".place-name")) == ["Aughill"]
    desk.click("Aughill")
    expect desk.texts(css(".heard .row > *")) == ["Aughill", "Hamlet", "Approved"]
    expect crew.author.send(Server.requests.detail(request)).history == history
  })
}

test "a corrected name's lines keep their words and takes, and bold goes by the new spelling" {
  play(() => {
    crew = team.assemble()
    crew.settle("Ulverhaugh", "UL-ver-haw")
    save_correction(type_correction(crew.admin, "Ulverhaugh", "Ulverhalgh"))
    lines = [1, 2, 4, 7].flat_map(it => lines_of(crew, it)).filter(it => it.name == "Ulverhalgh")
    expect lines.map(line => line.page) == [3, 4, 9, 22, 60, 66, 124]
    expect lines.map(line => line.progress)
      == [:good, :good, :good, :good, :retake, :retake, :to_record]
    expect retake_pages(crew.narrator) == [60, 66]
    expect lines.all(line => line.text.contains("Ulverhaugh"))
    expect bold_in(crew, 1) == ["Keigh Fell", "Marlsthwaite"]

    save_correction(type_correction(crew.admin, "Ulverhalgh", "Ulverhaugh"))
    expect bold_in(crew, 1)
      == ["Ulverhaugh", "Ulverhaugh", "Keigh Fell", "Ulverhaugh", "Marlsthwaite"]
  })
}

test "a corrected name's pending request keeps the author's approval" {
  play(() => {
    crew = team.assemble()
    crew.author.send(approval(crew.author, crew.ask("Pen Gwaelog", "pen-GWY-log")))
    tab = type_correction(crew.producer, "Pen Gwaelog", "Pen Gwaelôg")
    save_correction(tab)
    tab.visit("/requests")
    expect tab.texts(css(".requests-yours .place-name")) == ["Pen Gwaelôg"]
    tab.click("Pen Gwaelôg")
    expect tab.texts(css(".heard .row > *")) == ["Pen Gwaelôg", "Hill", "With the producer"]
    expect tab.is_visible("No lines are recorded another way")
      and tab.is_visible("2 not recorded yet")
    tab.click("Give final approval")
    expect crew.narrator.open_tab("/names").texts(css("tbody td"))[..2]
      == ["Pen Gwaelôg", "pen-GWY-log"]
    expect bold_in(crew, 5).last() == "Pen Gwaelog" and bold_in(crew, 6).first() == "Pen Gwaelog"
  })
}

test "a spelling is refused as a new name would be, and what was typed is kept" {
  play(() => {
    crew = team.assemble()
    before = entries(crew)
    (typed, message) = each(
      ("keigh fell".text(), "That name is in the book already."),
      ("Ulver\u{ad}haugh ".text(), "That name is in the book already."),
      ("\u{ad}".text(), "Enter a name."),
      (" ".text(), "Enter a name of up to 60 characters."),
      ("".text(), "Enter a name of up to 60 characters."),
      ("a".repeat(61), "Enter a name of up to 60 characters."),
    )
    tab = type_correction(crew.producer, "Quernhowe", typed)
    tab.type("Kind of Quernhowe", "Landmark")
    save_correction(tab)
    expect tab.texts(css(".correction .field-error")) == [message]
    expect (tab.value("Spelling of Quernhowe"), tab.value("Kind of Quernhowe"))
      == (typed, "landmark")

    adding = crew.admin.open_tab("/chapters/edit")
    adding.type("New name", typed)
    adding.click("Add name")
    expect adding.texts(css(".field-error")) == [message] and entries(crew) == before
  })
}

test "a correction can change just a name's capitals or its kind" {
  play(() => {
    crew = team.assemble()
    (keigh, quernhowe) = (crew.place_id("Keigh Fell"), crew.place_id("Quernhowe"))
    tab = type_correction(crew.producer, "Keigh Fell", each("KEIGH FELL", " KEIGH  FELL "))
    save_correction(tab)
    tab.click("Correct Quernhowe")
    tab.type("Kind of Quernhowe", "Landmark")
    save_correction(tab)
    expect saved_place(crew, keigh) == Place { name: "KEIGH FELL", kind: :hill }
    expect saved_place(crew, quernhowe) == Place { name: "Quernhowe", kind: :landmark }
  })
}

test "a correction that's cancelled, or saved with no change, does nothing" {
  play(() => {
    crew = team.assemble()
    before = entries(crew)
    tab = type_correction(crew.producer, "Quernhowe", "Quernhow")
    tab.click("Cancel: Quernhowe")
    tab.click("Correct Quernhowe")
    expect tab.value("Spelling of Quernhowe") == "Quernhowe"
    save_correction(tab)
    expect entries(crew) == before and tab.count(css(".correction")) == 0
  })
}

test "a researcher's unsent answers can still be sent after their name is corrected" {
  play(() => {
    crew = team.assemble()
    phone = crew.researcher.open_tab("/ask")
    phone.click("Quernhowe")
    give_answers(phone, "kwer noo", "kwer", "A shepherd")
    back_to_list(phone)
    save_correction(type_correction(crew.producer, "Quernhowe", "Quernhow"))
    wait(15s)
    expect names_in(phone, "unsent") == ["Quernhow"]
    phone.click("Quernhow")
    send_as_they_are(phone)
    expect crew.author.open_tab("/").texts(css(".requests-yours :is(.place-name, .spoken)"))
      == ["Quernhow", "KWER-noo"]
  })
}

test "if someone else has corrected a name since she began, nothing is saved and she's told" {
  play(() => {
    crew = team.assemble()
    id = crew.place_id("Sleaghyll")
    tab = type_correction(crew.producer, "Sleaghyll", "Sleaghill")
    save_correction(type_correction(crew.admin, "Sleaghyll", "Sleagill"))

    // The server refuses it, unless her page has heard of the change by then.
    (delay, message) = each((0s, was_corrected), (1m, has_heard))
    wait(delay)
    save_correction(tab)
    expect saved_place(crew, id).name == "Sleagill"
    expect tab.value(css(".correction input")) == "Sleaghill"
    expect tab.is_visible(message) and tab.has_text(css(".correction"), "changed to “Sleagill”")
  })
}

test "someone else's change of kind stops a correction once, and her next press keeps it" {
  play(() => {
    crew = team.assemble()
    id = crew.place_id("Sleaghyll")
    tab = type_correction(crew.producer, "Sleaghyll", "Sleaghill")
    other = type_correction(crew.admin, "Sleaghyll", "Sleaghyll")
    other.type("Kind of Sleaghyll", "Village")
    save_correction(other)
    wait(each(0s, 1m))
    save_correction(tab)
    expect saved_place(crew, id).name == "Sleaghyll" and tab.count(css(".form-error")) == 1
    save_correction(tab)
    expect saved_place(crew, id) == Place { name: "Sleaghill", kind: :village }
  })
}

test "only a producer or an admin is offered a correction, or can make one" {
  play(() => {
    crew = team.assemble()
    for other in [copy crew.researcher, copy crew.author, copy crew.narrator, joined("wendy")] {
      expect not other.open_tab("/chapters/edit").screen().contains("Correct")
      expect refusal(other, correcting(crew, "Quernhowe", "Quernhow"))
        == "Only a producer or an admin can edit the book."
    }
  })
}

// ## Screens that still show the old name

test "nobody decides on a request for a name other than the one that they were shown" {
  play(() => {
    crew = team.assemble()
    id = crew.ask("Quernhowe", "KWER-noo")
    (tab, returning) = (crew.author.open_tab("/requests/{id}"), rejection(crew.author, id))
    change = Edit.of(
      Place { name: "Quernhowe", kind: :hill },
      each(Place { name: "Quarnhill", kind: :hill }, Place { name: "Quernhowe", kind: :water }),
    )
    _ = crew.admin.send(Server.manuscript.correct_place(crew.place_id("Quernhowe"), change))
    expect refusal(crew.author, returning)
      == "This has changed since you saw it. Look again before you decide."
    wait(each(0s, 15s))
    tab.click("Approve")
    expect case_seen_by(crew.author, id).status is :with_author
    tab.click("Approve")
    expect case_seen_by(crew.author, id).status is :with_producer
  })
}

// The narrator's answers go by spelling, so they could otherwise be taken for another name's.
test "the narrator's answer isn't saved if its name was corrected during the question" {
  play(() => {
    crew = team.assemble()
    crew.settle("Wymersham", "WIM-zum")
    tab = crew.narrator.open_tab("/chapters/4")
    tab.click("Mark retaken: Wymersham on page 63")
    _ = crew.admin.send(correcting(crew, "Wymersham", "Wimersham"))
    _ = crew.admin.send(correcting(crew, "Cholverley", "Wymersham"))
    say_how_read(tab)
    expect retake_pages(crew.narrator) == [63, 66, 72]
    tab.click("Cancel")
    tab.click("Mark retaken: Wimersham on page 63")
    say_how_read(tab)
    expect retake_pages(crew.narrator) == [66, 72]
  })
}

test "a misspelled name isn't removed if someone has just corrected it" {
  play(() => {
    crew = team.assemble()
    tab = crew.producer.open_tab("/chapters/edit")
    tab.click("Remove Quernhowe")
    _ = crew.admin.send(correcting(crew, "Quernhowe", "Quernhow"))
    wait(each(0s, 15s))
    tab.click("Remove")
    expect entries(crew).any(entry => entry.name == "Quernhow" and entry.lines == 2)
  })
}
