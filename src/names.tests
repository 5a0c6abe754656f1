// What the narrator is shown, as requests come and go.
import test_tabs { BrowserTab, css }
import server/scenarios { becomes_true }
import ./chapters
import ./main { play }
import ./helpers/team { approval, rejection }

with scenarios, test_tabs

fn pages_to_retake(tab: BrowserTab) -> List<Text> { tab.texts(css(".retakes .page")) }

test "final approval updates the list, and names the chapters that need retakes" {
  play(() => {
    crew = team.assemble()
    id = crew.ask("Ulverhaugh", "UH-ver-uh")
    crew.author.send(approval(crew.author, id))
    (booth, sheet) = (crew.narrator.open_tab("/"), crew.narrator.open_tab("/names"))
    expect booth.is_visible("No chapter needs a retake")
    expect sheet.count(css(".spoken")) == 0 and sheet.count(css(".unsettled li")) == 12

    crew.producer.send(approval(crew.producer, id))
    expect becomes_true(15s, () => booth.is_visible("Chapters 1, 2, and 4 need retakes"))
    expect booth.has_text(css("hgroup"), "6 lines to record again")
    expect booth.texts(css(".retakes .badge")) == ["3 lines", "1 line", "2 lines"]
    expect pages_to_retake(booth) == ["p. 3", "p. 4", "p. 9", "p. 22", "p. 60", "p. 66"]
    expect booth.texts(css(".spoken")).all(said => said == "UH-ver-uh")

    expect becomes_true(15s, () => sheet.has_text(css("hgroup"), "1 of 12 names approved"))
    expect sheet.texts(css("tbody td"))
      == ["Ulverhaugh", "UH-ver-uh", "1, 2, 4, 7", "Mar 1, 2027", "6"]
    sheet.click("Chapters")
    expect sheet.texts(css(".tile .badge")) == ["3 retakes", "1 retake", "2 retakes"]
  })
}

test "a later approval replaces the pronunciation, and the retakes follow it" {
  play(() => {
    crew = team.assemble()
    crew.settle("Ulverhaugh", "UH-ver-uh")
    crew.settle("Ulverhaugh", "UL-ver-haw")
    tab = crew.narrator.open_tab("/retakes")
    expect tab.is_visible("Chapter 4 needs retakes") and pages_to_retake(tab) == ["p. 60", "p. 66"]
    tab.click("Names")
    expect tab.texts(css(".spoken")) == ["UL-ver-haw"]
  })
}

test "a rejection leaves the pronunciation and its retakes as they were" {
  play(() => {
    crew = team.assemble()
    crew.settle("Ulverhaugh", "OOL-ver-huff")
    (list, retakes) = (Server.names.list(), Server.chapters.retakes())
    before = (crew.narrator.send(list), crew.narrator.send(retakes))
    expect before.1.map(script => script.summary.number) == [1, 2]

    id = crew.ask("Ulverhaugh", "UH-ver-uh")
    if each(false, true) {
      crew.author.send(approval(crew.author, id))
      crew.producer.send(rejection(crew.producer, id))
    } else {
      crew.author.send(rejection(crew.author, id))
    }

    expect (crew.narrator.send(list), crew.narrator.send(retakes)) == before
  })
}

test "a chapter shows what to say, and where each line stands" {
  play(() => {
    crew = team.assemble()
    crew.settle("Keigh Fell", "KEE-fel")
    crew.settle("Marlsthwaite", "MAR-slit")
    tab = crew.narrator.open_tab("/chapters/2")
    expect tab.texts(css(".spoken")) == ["KEE-fel", "MAR-slit", "KEE-fel"]
    expect tab.texts(css(".script .status"))
      == ["Matches", "Recorded", "Needs a retake", "Matches", "Recorded"]
  })
}
