// Plays the example in README.md, press by press. Change the two together.
import test_tabs { BrowserTab, css, open_tab, role }
import server/scenarios { checkpoint }
import ./main { play }
import ./helpers/accounts { mailed_code, sign_in_by_form }
import ./helpers/phone { give_answers }

// Opens someone's invitation, which signs out whoever was signed in.
fn accept(tab: BrowserTab, name: Str, code: Str) {
  tab.visit("/reset#{code}")
  tab.type("Password", "a-long-password")
  tab.click("Set password")
  tab.click("Sign in with it")
  sign_in_by_form(tab, name, "a-long-password")
}

test "the README's example takes Ulverhaugh from the roadside to the narrator's retakes"
    with scenarios, test_tabs {
  play(() => {
    (tab, since) = (open_tab("/"), checkpoint())
    sign_in_by_form(tab, "admin", "a-password")
    tab.click("Load the sample book")
    tab.click("People")
    var codes = List<Text>()
    for name in ["researcher".text(), "author", "producer", "narrator"] {
      tab.type("Their name", name)
      tab.type("Their email", "{name}@example.com")
      tab.type("Their role", name)
      tab.click("Invite")
      codes.push(mailed_code(name, since))
    }

    accept(tab, "researcher", codes[0])
    tab.click("Ulverhaugh")
    give_answers(tab, "ul ver haw", "ul", "The postman")
    tab.click("Send")

    accept(tab, "author", codes[1])
    tab.click("Ulverhaugh")
    tab.click("Approve")

    accept(tab, "producer", codes[2])
    tab.click("Ulverhaugh")
    expect tab.is_visible("2 lines already recorded another way")
    tab.click("Give final approval")

    accept(tab, "narrator", codes[3])
    expect tab.is_visible("Chapter 4 needs retakes")
    expect tab.texts(css(".retakes :is(.page, .spoken)"))
      == ["p. 60", "UL-ver-haw", "p. 66", "UL-ver-haw"]
    for button in ["Mark all retaken in chapter 4", "Yes", "Save"] { tab.click(button) }
    expect tab.is_visible(role(:heading, "No chapter needs a retake"))
  })
}
