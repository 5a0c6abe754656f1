// Leaving warns of a change that may be lost, and never of one that's known to be saved.
import test_tabs { BrowserTab, css }
import server/scenarios { wait }
import ./main { play }
import ./helpers/pasting { own_sentences, paste_text }
import ./helpers/presses { Press }
import ./helpers/respelling { save_correction, type_correction }
import ./helpers/team

with scenarios, test_tabs

const page_93 = "Mark recorded: Pen Gwaelog on page 93"

fn warnings(tab: BrowserTab) -> List<Text> { tab.texts(css("#notices")) }

test "reloading just after a mark asks nothing, and gives no warning" {
  play(() => {
    crew = team.assemble()
    tab = crew.narrator.open_tab("/chapters/6")
    tab.click(page_93)
    wait(3s)
    expect tab.is_visible("Marked 1 line as recorded.")
    tab.reload()
    expect tab.browser_messages() == [] and warnings(tab) == []
    expect tab.texts(css(".script .status"))[0] == "Recorded"
  })
}

test "a mark's notice offers Undo each time that the line is marked" {
  play(() => {
    tab = team.assemble().narrator.open_tab("/chapters/6")
    for undo in ["Undo".text(), "Undo: Pen Gwaelog on page 93", "Undo"] {
      tab.click(page_93)
      wait(7s)
      tab.click(undo)
      expect tab.texts(css(".script .status"))[0] == "To record"
    }
  })
}

test "a mark that had no signal is asked about, and is then said not to be saved" {
  play(() => {
    tab = team.assemble().narrator.open_tab("/chapters/6")
    tab.set_network(:offline)
    tab.click(page_93)
    wait(1s)
    tab.reload()
    expect tab.browser_messages() == ["Leave site?"]
    tab.set_network(:ok)
    wait(15s)
    expect warnings(tab) == ["Your last change wasn't saved before you left. Dismiss"]
    expect tab.texts(css(".script .status"))[0] == "To record"
  })
}

test "a correction that was saved after its preview isn't called doubtful" {
  play(() => {
    crew = team.assemble()
    _ = paste_text(crew, 6, own_sentences(6))
    tab = type_correction(crew.producer, "Quernhowe", "Quernhow")
    save_correction(tab)
    tab.click(css("dialog button", text: "Save"))
    expect tab.is_visible("Correct Quernhow") and warnings(tab) == []
  })
}

// ## Any press

type Exit = reloads | closes_the_tab | signs_out

test "once any press is saved, nothing doubts it, and she can leave at once" {
  set_time_limit(10m)
  play(() => {
    (crew, press) = (team.assemble(), each(Press.all))
    (tab, button) = presses.ready(crew, press)
    tab.click(button)
    wait(3s)
    expect warnings(tab) == [] and tab.count(css(".form-error, .field-error, dialog")) == 0
    match each(Exit.all) {
      :reloads => {
        tab.reload()
        expect warnings(tab) == []
      }
      :closes_the_tab => {
        address = tab.address()
        tab.close()
        later = presses.person(crew, press).open_tab(address)
        expect warnings(later) == [] and later.browser_messages() == []
        return
      }
      :signs_out => {
        if press is :request { tab.click("Next name") }
        tab.click("Account")
        tab.click("Sign out")
        expect tab.is_visible("Sign in")
      }
    }

    expect tab.browser_messages() == []
  })
}

test "a saved press isn't doubted if its reply was lost, or if it was stopped the first time" {
  set_time_limit(10m)
  play(() => {
    (crew, press) = (team.assemble(), each(Press.all))
    (tab, button) = presses.ready(crew, press)
    if presses.overtake(crew, press) {
      tab.click(button)
      wait(3s)
    }

    tab.set_network(:lost_reply(1))
    tab.click(button)
    wait(5s)
    expect warnings(tab) == [] and tab.count(css(".form-error, .refusal, dialog")) == 0
    tab.reload()
    expect warnings(tab) == [] and tab.browser_messages() == []
  })
}

// A Send is kept on the phone, so unsent.tests has what she's told of that.
test "leaving while any press but a Send is unanswered is asked about" {
  set_time_limit(10m)
  play(() => {
    press = each(Press.all)
    if press is :request | :request_edit { return }
    (tab, button) = presses.ready(team.assemble(), press)
    tab.set_network(:offline)
    tab.click(button)
    wait(1s)
    tab.reload()
    expect tab.browser_messages() == ["Leave site?"]
  })
}
