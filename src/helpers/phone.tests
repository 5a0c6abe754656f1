// Steps on a researcher's phone.
import test_tabs { BrowserTab, css, role }

// Answers each question about the name that's open, up to the one that sends it.
pub fn give_answers(tab: BrowserTab, sounds: Str, stressed: Str, source: Str) {
  tab.type(role(:field), sounds)
  tab.click("Next")
  tab.click(stressed)
  tab.click("Next")
  tab.type(role(:field), source)
  tab.click("Next")
}

pub fn names_in(tab: BrowserTab, group: Str) -> List<Text> {
  tab.texts(css(".choices-{group} .place-name"))
}
