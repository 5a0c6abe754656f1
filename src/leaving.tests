// Leaving warns of a change that may be lost, and never of one that's known to be saved.
import test_tabs { BrowserTab, css }
import server/scenarios { wait }
import ./booth_warnings
import ./corrections
import ./main { play }
import ./team { Team }
import ./texts { lines_of, own_sentences, paste }

with scenarios, test_tabs

const page_93 = "Mark recorded: Pen Gwaelog on page 93"

fn warnings(tab: BrowserTab) -> List<Text> { tab.texts(css("#notices")) }

test "reloading just after a mark asks nothing, and gives no warning" {
  play(() => {
    crew = team.assemble()
    tab = crew.narrator.open_tab("/chapters/6")
    tab.click(page_93)
    wait(3s)
    expect tab.is_visible("Marked 1 line as recorded.")
    tab.reload()
    expect tab.browser_messages() == [] and warnings(tab) == []
    expect tab.texts(css(".script .status"))[0] == "Recorded"
  })
}

test "the notice still offers Undo, each time that the line is marked" {
  play(() => {
    tab = team.assemble().narrator.open_tab("/chapters/6")
    for undo in ["Undo".text(), "Undo: Pen Gwaelog on page 93", "Undo"] {
      tab.click(page_93)
      wait(7s)
      tab.click(undo)
      expect tab.texts(css(".script .status"))[0] == "To record"
    }
  })
}

test "a mark that had no signal is asked about, and is then said not to be saved" {
  play(() => {
    tab = team.assemble().narrator.open_tab("/chapters/6")
    tab.set_network(:offline)
    tab.click(page_93)
    wait(1s)
    tab.reload()
    expect tab.browser_messages() == ["Leave site?"]
    tab.set_network(:ok)
    wait(15s)
    expect warnings(tab) == ["Your last change wasn't saved before you left. Dismiss"]
    expect tab.texts(css(".script .status"))[0] == "To record"
  })
}

test "a correction that was saved after its preview isn't called doubtful" {
  play(() => {
    crew = team.assemble()
    _ = paste(crew, 6, own_sentences(6))
    tab = corrections.typing(crew.producer, "Quernhowe", "Quernhow")
    corrections.save(tab)
    tab.click(css("dialog button", text: "Save"))
    expect tab.is_visible("Correct Quernhow") and warnings(tab) == []
  })
}
