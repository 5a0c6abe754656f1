import server/scenarios
import ./booth
import ./chapters { ScriptLine }
import ./main { play }
import ./manuscript
import ./helpers/pasting { border_text, outline, own_sentences, paste_text, text_save }
import ./helpers/recording { lines_of, mark_page, retake_pages }
import ./helpers/team { refusal }

with scenarios

test "a pasted text's lines take the place of those that were typed" {
  play(() => {
    crew = team.assemble()
    typed = lines_of(crew, 6)
    expect outline(crew.producer.send(Server.texts.preview(6, border_text)))
      == "kept 2, new [98 98 98], removed [101 106], left []"
    expect lines_of(crew, 6) == typed

    _ = paste_text(crew, 6, border_text)
    lines = lines_of(crew, 6)
    expect lines.map(line => (line.name, line.page)) == [
      ("Pen Gwaelog", 93), ("Sleaghyll", 98), ("Quernhowe", 98), ("Sleaghyll", 98),
      ("Pen Gwaelog", 98),
    ]
    question = `"Is Quernhowe far from Sleaghyll?" she asked.`
    expect lines[2..].map(line => line.text)
      == [question, question, "I looked back at Pen Gwaelog, and Pen Gwaelog looked back."]
    expect lines.all(line => line.progress is :to_record)

    opened = crew.admin.send(Server.texts.open(6))
    expect opened.text == border_text
    expect outline(paste_text(crew, 6, border_text)) == "kept 5, new [], removed [], left []"
    expect lines_of(crew, 6) == lines and crew.admin.send(Server.texts.open(6)) == opened
  })
}

test "a first text's new line counts as on tape if the chapter has been begun" {
  play(() => {
    crew = team.assemble()
    crew.settle("Ulverhaugh", "UL-ver-haw")
    expect retake_pages(crew.narrator) == [60, 66]
    expect outline(paste_text(crew, 1, "{own_sentences(1)} Ulverhaugh was out of sight by then."))
      == "kept 5, new [14*], removed [], left []"
    expect lines_of(crew, 1).filter(line => line.progress is :good).map(line => line.page)
      == [3, 4, 9]
    expect retake_pages(crew.narrator) == [14, 60, 66]
  })
}

test "a line that's found again keeps its mark and its Undo, however it's typeset" {
  play(() => {
    crew = team.assemble()
    crew.producer.send(
      Server.manuscript.add_line(7, crew.place_id("Quernhowe"), 1, `"It's Quernhowe - look."`)
    )
    marked = mark_page(crew, 7, 1)
    _ = paste_text(crew, 7, "[p. 2] “It’s Quern\u{ad}howe –\n look.”")
    expect lines_of(crew, 7) == [ScriptLine { ..marked[0], page: 2 }]
    crew.narrator.send(Server.booth.undo(Seen.of(lines_of(crew, 7))))
    expect lines_of(crew, 7).map(line => line.progress) == [:to_record]
  })
}

// Text from a PDF may have "fi" as one character.
fn with_ligature(text: Str) -> Text { text.replace("filled", "\u{fb01}lled") }

test "a ligature doesn't cost a good take" {
  play(() => {
    crew = team.assemble()
    crew.settle("Marlsthwaite", "MARLZ-thwayt")
    expect outline(paste_text(crew, 1, with_ligature(own_sentences(1))))
      == "kept 5, new [], removed [], left []"
    expect lines_of(crew, 1).filter(line => line.page == 14).map(line => line.progress) == [:good]
    expect retake_pages(crew.narrator) == []
  })
}

test "a ligature doesn't stop a retake from being marked" {
  play(() => {
    crew = team.assemble()
    crew.settle("Marlsthwaite", "MAR-slit")
    _ = paste_text(crew, 1, own_sentences(1))
    expect outline(paste_text(crew, 1, with_ligature(own_sentences(1))))
      == "kept 5, new [], removed [], left []"
    expect retake_pages(crew.narrator) == [14, 23]
    _ = mark_page(crew, 1, 14)
    expect retake_pages(crew.narrator) == [23]
  })
}

test "a repeated sentence's lines pair up in order" {
  play(() => {
    crew = team.assemble()
    _ = paste_text(crew, 7, "[p. 1] Quernhowe. [p. 2] Quernhowe. [p. 3] Quernhowe.")
    _ = mark_page(crew, 7, 2)
    expect outline(paste_text(crew, 7, "[p. 4] Quernhowe. [p. 5] Quernhowe."))
      == "kept 2, new [], removed [3], left []"
    expect lines_of(crew, 7).map(line => (line.page, line.progress))
      == [(4, :to_record), (5, :provisional)]
  })
}

test "a preview stands only while what it showed is true, and nobody has changed the text" {
  play(() => {
    crew = team.assemble()
    first = text_save(crew.producer, 6, border_text)
    _ = mark_page(crew, 6, 106)
    expect refusal(crew.producer, first) == previews.has_changed
    expect lines_of(crew, 6).size == 4 and crew.producer.send(Server.texts.open(6)).text == ""

    // Marking a line that's kept changes nothing that was shown.
    second = text_save(crew.producer, 6, border_text)
    _ = mark_page(crew, 6, 93)
    expect refusal(crew.producer, second) == ""

    third = text_save(crew.producer, 6, "{border_text} It snowed.")
    crew.admin.send(text_save(crew.admin, 6, "{border_text} It hailed."))
    expect refusal(crew.producer, third) == previews.has_changed

    stamp = Seen.of(crew.producer.send(Server.texts.preview(6, border_text)).stamp)
    expect refusal(crew.producer, Server.texts.save(6, "{border_text} Unseen.", stamp))
      == previews.has_changed
  })
}

test "a text that breaks the rules is refused, and changes nothing" {
  play(() => {
    crew = team.assemble()
    before = lines_of(crew, 6)
    texts: List<Text> = [
      "Quernhowe.",
      "[p. 5] One. [p. 5] Two.",
      "[p. 0] One.",
      "[p. 1] Quernhowe {"x".repeat(1_990)}.",
      "[p. 1] {"Quernhowe. ".repeat(9_090)}Four",
    ]
    for text in texts {
      expect crew.producer.send(Server.texts.preview(6, text)) fails e and e.field == "text"
      expect crew.producer.send(Server.texts.save(6, text, Seen.of(""))) fails e
        and e.field == "text"
    }

    expect crew.producer.send(Server.texts.preview(8, "[p. 1]")) fails e and e.kind is :not_found
    expect lines_of(crew, 6) == before and crew.producer.send(Server.texts.open(6)).text == ""
  })
}

test "the longest sentence is one line, whole, which the narrator can mark" {
  play(() => {
    crew = team.assemble()
    crew.producer.send(Server.manuscript.add_place("St. Bride's", :village))
    longest = "Quernhowe {"x".repeat(1_989)}."
    across = "X{"x".repeat(1_995)} St. Bride's {"x".repeat(1_991)}."
    _ = paste_text(crew, 6, "[p. 1] {longest} {across}")
    expect mark_page(crew, 6, 1).map(line => (line.text, line.progress))
      == [(longest, :provisional), (across, :provisional)]
  })
}

test "a chapter with a text has no lines added or removed by hand" {
  play(() => {
    crew = team.assemble()
    _ = paste_text(crew, 6, border_text)
    told = "This chapter's lines come from its text, so change that instead."
    quernhowe = crew.place_id("Quernhowe")
    expect refusal(crew.producer, Server.manuscript.add_line(6, quernhowe, 1, "Quernhowe")) == told
    expect refusal(crew.producer, Server.manuscript.remove_line(lines_of(crew, 6)[0].id)) == told
    expect refusal(crew.producer, Server.manuscript.add_line(7, quernhowe, 1, "Quernhowe")) == ""
  })
}

test "only a producer or an admin can save, preview or open a text" {
  play(() => {
    crew = team.assemble()
    confirming = text_save(crew.producer, 6, border_text)
    for other in [crew.researcher, crew.author, crew.narrator] {
      refusals = [
        refusal(other, confirming),
        refusal(other, Server.texts.preview(6, border_text)),
        refusal(other, Server.texts.open(6)),
      ]
      expect refusals.all(message => message == "Only a producer or an admin can edit the book.")
    }
  })
}
