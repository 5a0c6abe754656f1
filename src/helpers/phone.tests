// Steps on a researcher's phone.
import test_tabs { BrowserTab, css, role }

// Answers each question about the name that's open, up to the one that sends it.
pub fn give_answers(tab: BrowserTab, sounds: Str, stressed: Str, source: Str) {
  tab.type(role(:field), sounds)
  tab.click("Next")
  tab.click(stressed)
  tab.click("Next")
  tab.type(role(:field), source)
  tab.click("Next")
}

// Goes from the first question to the one that sends, when each already has an answer.
pub fn skip_to_read_back(tab: BrowserTab) {
  for _ in 0..3 { tab.click("Next") }
}

pub fn send_as_they_are(tab: BrowserTab) {
  skip_to_read_back(tab)
  tab.click("Send")
}

// Goes from the last question to her list of names, without sending.
pub fn back_to_list(tab: BrowserTab) {
  for _ in 0..4 { tab.click("Back") }
}

pub fn names_in(tab: BrowserTab, group: Str) -> List<Text> {
  tab.texts(css(".choices-{group} .place-name"))
}
