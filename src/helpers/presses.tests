// Each kind of press that changes the book or a request, for tests of what a screen then says.
import calls { Edit }
import test_tabs { BrowserTab, css, in_row }
import server/scenarios { TestClient }
import ../book { Place }
import ../manuscript
import ../requests
import ../roles { Role }
import ./pasting { own_sentences, paste_text }
import ./phone { give_answers }
import ./recording { mark_page }
import ./team { Team, approval, request_edit }

pub table Press        | by: Role {
  request              | :researcher
  request_edit         | :researcher
  withdrawal           | :researcher
  final_approval       | :producer
  return_with_note     | :producer
  title                | :producer
  new_chapter          | :producer
  new_line             | :producer
  line_removal         | :producer
  chapter_text         | :producer
  new_name             | :producer
  found_name           | :producer
  name_removal         | :producer
  correction           | :producer
  correction_in_a_text | :producer
  previewed_correction | :producer
  mark                 | :narrator
  mark_all             | :narrator
  retake               | :narrator
  retake_all           | :narrator
  undo_in_notice       | :narrator
  undo_in_row          | :narrator
  off_the_tape         | :narrator
}

pub fn person(crew: Team, press: Press) -> TestClient {
  match press.by {
    :researcher => crew.researcher
    :narrator => crew.narrator
    else => crew.producer
  }
}

// Gives a small phone on which all is ready for the press, and its button.
pub fn ready(crew: Team, press: Press) -> (BrowserTab, Text) {
  tab = person(crew, press).open_tab("/")
  tab.resize(360, 640)
  (tab, prepare(crew, tab, press))
}

// Has someone else change what the press is about, so that it's stopped once. Returns false if this
// press isn't one that can then be made again.
pub fn overtake(crew: Team, press: Press) -> Bool {
  match press {
    :request_edit => {
      id = copy crew.author.send(Server.requests.list())[0].id
      crew.researcher.send(request_edit(id, "KERN-how"))
    }
    :chapter_text => _ = paste_text(crew, 1, "[p. 2] It rained.")
    :found_name => _ = paste_text(crew, 7, "[p. 2] On to Aughill.")
    :correction | :correction_in_a_text => {
      was = Place { name: "Quernhowe", kind: :hill }
      change = Edit.of(was, Place { ..was, kind: :water })
      _ = crew.admin.send(Server.manuscript.correct_place(crew.place_id("Quernhowe"), change))
    }
    :previewed_correction => _ = mark_page(crew, 6, 106)
    else => return false
  }

  true
}

fn in_dialog(button: Str) -> Text { css("dialog button", text: button) }

fn prepare(crew: Team, tab: BrowserTab, press: Press) -> Text {
  match press {
    :request | :request_edit => {
      tab.visit(
        if press is :request {
          "/ask/{crew.place_id("Quernhowe")}"
        } else {
          "/requests/{crew.ask("Quernhowe", "KWER-noo")}/edit"
        }
      )
      give_answers(tab, "kwor nuh", "kwor", "Ann")
      "Send"
    }
    :withdrawal => {
      tab.visit("/requests/{crew.ask("Quernhowe", "KWER-noo")}")
      tab.click("Withdraw")
      "Yes, withdraw it"
    }
    :final_approval | :return_with_note => {
      id = crew.ask("Ulverhaugh", "UH-ver-uh")
      crew.author.send(approval(crew.author, id))
      tab.visit("/requests/{id}")
      if press is :final_approval { return "Give final approval" }
      tab.click("Return it")
      tab.click("Please ask another local")
      tab.type(css("textarea"), "Try the chapel.")
      "Return to Rhona"
    }
    :title => {
      tab.visit("/chapters/edit")
      tab.type("Title of chapter 1", "The Latch")
      "Save: Title of chapter 1"
    }
    :new_chapter => {
      tab.visit("/chapters/edit")
      tab.type("Next chapter's title", "Home")
      "Add chapter"
    }
    :new_line => {
      tab.visit("/chapters/1")
      tab.click("Add a line to this chapter")
      tab.type(css("select"), "Quernhowe")
      tab.type("Page", "2")
      tab.type(css("textarea"), "It was Quernhowe.")
      "Add line"
    }
    :line_removal => {
      tab.visit("/chapters/6")
      tab.click("Remove: Quernhowe on page 106")
      in_dialog("Remove")
    }
    :chapter_text => {
      tab.visit("/chapters/1/text")
      tab.paste("The chapter's text", "[p. 1] {"On to Quernhowe. ".repeat(20)}")
      tab.click("Preview")
      in_dialog("Save")
    }
    :new_name | :found_name => {
      if press is :found_name { _ = paste_text(crew, 7, "[p. 1] On to Aughill.") }
      tab.visit("/chapters/edit")
      tab.type("New name", "Aughill")
      if press is :new_name { return "Add name" }
      tab.click("Add name")
      in_dialog("Save")
    }
    :name_removal => {
      tab.visit("/chapters/edit")
      tab.click("Remove Quernhowe")
      in_dialog("Remove")
    }
    :correction | :correction_in_a_text | :previewed_correction => {
      if press is not :correction { _ = paste_text(crew, 6, own_sentences(6)) }
      tab.visit("/chapters/edit")
      tab.click("Correct Quernhowe")
      tab.type(
        "Spelling of Quernhowe",
        if press is :previewed_correction { "Quernhow" } else { "QUERNHOWE" },
      )
      if press is not :previewed_correction { return "Save: Quernhowe" }
      tab.click("Save: Quernhowe")
      in_dialog("Save")
    }
    :mark | :undo_in_notice | :undo_in_row => {
      tab.visit("/chapters/6")
      if press is :mark { return "Mark recorded: Quernhowe on page 106" }
      tab.click("Mark recorded: Quernhowe on page 106")
      if press is :undo_in_notice { "Undo" } else { "Undo: Quernhowe on page 106" }
    }
    :mark_all => {
      names: [Str] = ["Pen Gwaelog", "Sleaghyll", "Quernhowe"]
      for name in names { crew.settle(name, "EN-ee") }
      tab.visit("/chapters/6")
      tab.click("Mark 4 lines recorded")
      for name in names { tab.click(in_row(name, "Yes")) }
      in_dialog("Save")
    }
    :retake | :retake_all => {
      crew.settle("Ulverhaugh", "OOL-ver-huff")
      tab.visit("/retakes")
      tab.click(
        if press is :retake {
          "Mark retaken: Ulverhaugh on page 3"
        } else {
          "Mark all retaken in chapter 1"
        }
      )
      tab.click("Yes")
      in_dialog("Save")
    }
    :off_the_tape => {
      _ = paste_text(crew, 1, "[p. 1] It rained.")
      tab.visit("/chapters/1")
      tab.click("Off the tape: Marlsthwaite on page 14")
      "Yes, remove it"
    }
  }
}
