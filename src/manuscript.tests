import test_tabs { css }
import unicode
import server/scenarios
import ./chapters
import ./main { play }
import ./helpers/accounts { invited }
import ./helpers/respelling { correcting }
import ./helpers/team { refusal }

with scenarios

test "a producer enters a book of her own" with test_tabs {
  play(() => {
    tab = invited("Priya", :producer).0.open_tab("/chapters")
    tab.click("Enter your own")
    tab.type("Book's title", "Downhill")
    tab.click("Save: Book's title")
    tab.type("Next chapter's title", "Seting Out")
    tab.click("Add chapter")
    tab.type("Title of chapter 1", "Setting Out")
    tab.click("Save: Title of chapter 1")
    tab.type("New name", "Aughill")
    tab.click("Add name")

    tab.click("All chapters")
    expect tab.texts(css("h1, .tile h2")) == ["Downhill", "Setting Out"]
    tab.click("Chapter 1")
    tab.click("Add a line to this chapter")
    tab.type(css("select"), "Aughill")
    tab.type("Page", "2")
    tab.type(css("textarea"), "It was raining.")
    tab.click("Add line")
    expect tab.is_visible("That line doesn't mention Aughill.")
    tab.type(css("textarea"), "Aughill is on Aughill.")
    tab.click("Add line")
    expect tab.texts(css(".quotation")) == ["Aughill is on Aughill."]
      and tab.count(css(".quotation b")) == 2

    tab.click("Remove: Aughill on page 2")
    tab.click("Remove")
    expect tab.is_visible("This chapter has no place names in it.")
    tab.visit("/chapters/edit")
    tab.click("Remove Aughill")
    tab.click("Remove")
    expect not tab.is_visible("Aughill")
  })
}

test "a name can't be entered twice, however it's typed" {
  play(() => {
    adding = Server.manuscript.add_place(each("Keigh Fell", " keigh  FELL "), :hamlet)
    expect refusal(team.assemble().producer, adding) == "That name is in the book already."
  })
}

test "a name can't be entered again with an okina, minus signs or curly quotes" {
  play(() => {
    producer = team.assemble().producer
    for name in ["Ka‘ena".text(), "Pen-y-ghent", `The "Nab"`] {
      producer.send(Server.manuscript.add_place(name, :hill))
    }

    again = each("Ka\u{2bb}ena", "Pen\u{2212}y\u{2212}ghent", "The “Nab”")
    expect refusal(producer, Server.manuscript.add_place(again, :hill))
      == "That name is in the book already."
  })
}

test "a name can't be entered again with another of I, i, İ and ı, but can with an accent" {
  play(() => {
    crew = team.assemble()
    for name in ["Kızılcahamam".text(), "İzmir", "Môn", "Mon"] {
      crew.producer.send(Server.manuscript.add_place(name, :village))
    }

    again = Server.manuscript.add_place(each("KIZILCAHAMAM", "Kizilcahamam", "IZMIR"), :village)
    expect refusal(crew.producer, again) == "That name is in the book already."
    expect refusal(crew.producer, correcting(crew, "Quernhowe", "izmir"))
      == "That name is in the book already."
    expect refusal(crew.producer, correcting(crew, "İzmir", "İZMİR")) == ""
  })
}

test "a name can't be pasted in again with a curly apostrophe or a soft hyphen" {
  play(() => {
    producer = team.assemble().producer
    producer.send(Server.manuscript.add_place("St Bee's Head", :hill))
    adding = Server.manuscript.add_place(each("St Bee’s Head", "Ulver\u{ad}haugh"), :hill)
    expect refusal(producer, adding) == "That name is in the book already."
  })
}

fn book_with(names: [Str]) -> State {
  var db = State {}
  for name in names { db.places.put(name, Place { name, kind: :hill }) }
  db
}

fn is_taken(db: State, name: Str) -> Bool {
  _ = new_place(db, name, :hill) catch _ { return true }
  false
}

// The name in capitals and in small letters, as most languages have them and as Turkish does.
fn recased(name: Str) -> List<Text> {
  [
    unicode.upper(name),
    unicode.lower(name),
    unicode.upper(name.replace("i", "İ")),
    unicode.lower(name.replace("I", "ı").replace("İ", "i")),
  ]
}

test "no letter's capital makes another name, whether or not its accents are typed apart" {
  var let_in = List<Text>()
  for code in 0..0x20000 {
    c = Char.of(code) else continue
    if not unicode.is_upper(c) and not unicode.is_lower(c) { continue }
    db = book_with(["A{c}"])
    for again in recased("A{c}") + recased(unicode.nfd("A{c}")) {
      if not is_taken(db, again) or not is_taken(db, unicode.nfd(again)) {
        let_in.push("{code.hex(4)} {again}")
      }
    }
  }

  expect let_in == []
}

test "an accent on an i that isn't its dot, or a dot on another letter, makes another name" {
  expect not is_taken(book_with(["Zin"]), each("Zín", "ZÎN", "Zïn", "Zịn", "Żin", "Ziṅ"))
}

test "a book that already has Kızıl and KIZIL keeps both, and either can be corrected" {
  db = book_with(["Kızıl", "KIZIL"])
  was = Place { name: each("Kızıl", "KIZIL"), kind: :hill }
  for now in [Place { ..was, kind: :village }, Place { ..was, name: "Kızılca" }] {
    expect corrected(db, was.name, Edit.of(was, now)) == now
  }
}

test "a name that can't be seen is refused, since every line would seem to mention it" {
  play(() => {
    adding = Server.manuscript.add_place("\u{ad} \u{200e}", :hill)
    expect refusal(team.assemble().producer, adding) == "Enter a name."
  })
}

test "a line can be pasted from a page where it broke in the middle of its name" with test_tabs {
  play(() => {
    crew = team.assemble()
    keigh = crew.place_id("Keigh Fell")
    adding = Server.manuscript.add_line(7, keigh, 130, "I think of Keigh \nFell.")
    expect refusal(crew.producer, adding) == ""
    expect crew.narrator.open_tab("/chapters/7").texts(css(".quotation b")).last() == "Keigh Fell"
  })
}

test "a name isn't found inside another word" with test_tabs {
  play(() => {
    crew = team.assemble()
    crew.producer.send(Server.manuscript.add_place("Ure", :water))
    lines: List<Text> = [
      "I was sure of the way.",
      "We slept at Urebank.",
      "THE URE-SIDE PATH",
      "I was sure of the Ure’s far bank.",
    ]
    refusals = lines.map(
      text => refusal(crew.producer, Server.manuscript.add_line(7, crew.place_id("Ure"), 1, text))
    )

    refused = "That line doesn't mention Ure."
    expect refusals == [refused, refused, "", ""]
    expect crew.narrator.open_tab("/chapters/7").texts(css(".quotation b"))[..3]
      == ["URE", "Ure", "Quernhowe"]
  })
}

test "nothing that's on tape or has been asked about can be removed" {
  play(() => {
    crew = team.assemble()
    recorded = copy crew.producer.send(Server.chapters.script(1)).lines[0]
    expect refusal(crew.producer, Server.manuscript.remove_line(recorded.id))
      == "That line has been recorded, so it has to stay."
    expect refusal(
      crew.producer,
      Server.manuscript.remove_place(crew.place_id("Brougha Pike"), Seen.of(("Brougha Pike", 3))),
    ) == "Brougha Pike has lines on tape, so it has to stay."

    crew.producer.send(Server.manuscript.add_place("Aughill", :hill))
    _ = crew.ask("Aughill", "AF-il")
    expect refusal(
      crew.producer,
      Server.manuscript.remove_place(crew.place_id("Aughill"), Seen.of(("Aughill", 0))),
    ) == "Aughill has been asked about, so it has to stay."
  })
}

test "a line needs a chapter and a name that exist" {
  play(() => {
    crew = team.assemble()
    (chapter, place_id) = each((8, crew.place_id("Quernhowe")), (7, "nowhere"))
    expect crew.producer.send(Server.manuscript.add_line(chapter, place_id, 1, "Quernhowe")) fails e
      and e.kind is :not_found
  })
}

test "only a producer or an admin can edit the book" with test_tabs {
  play(() => {
    crew = team.assemble()
    quernhowe = crew.place_id("Quernhowe")
    line = copy crew.admin.send(Server.chapters.script(7)).lines[0]
    for other in [crew.researcher, crew.author, crew.narrator] {
      refusals = [
        refusal(other, Server.manuscript.set_title(Edit.of("The Salt Road Home", "Mine"))),
        refusal(other, Server.manuscript.add_chapter("Mine")),
        refusal(other, Server.manuscript.rename_chapter(7, Edit.of("Salt", "Mine"))),
        refusal(other, Server.manuscript.add_place("Aughill", :hill)),
        refusal(other, correcting(crew, "Quernhowe", "Quernhow")),
        refusal(other, Server.manuscript.remove_place(quernhowe, Seen.of(("Quernhowe", 2)))),
        refusal(other, Server.manuscript.add_line(7, quernhowe, 1, "Quernhowe")),
        refusal(other, Server.manuscript.remove_line(line.id)),
      ]
      expect refusals.all(message => message == "Only a producer or an admin can edit the book.")
      expect not other.open_tab("/chapters").is_visible("Edit the book")
    }
  })
}
