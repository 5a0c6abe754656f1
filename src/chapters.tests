import test_tabs { css }
import server/scenarios
import ./main { play }
import ./sample
import ./helpers/accounts { invited, signed_in }
import ./helpers/team

test "the admin loads the sample book, once" with scenarios, test_tabs {
  play(() => {
    admin = signed_in("admin")
    tab = admin.open_tab("/chapters")
    tab.click("Load the sample book")
    expect tab.is_visible("Lines with a place name in them: 23 of 34 recorded")
    expect tab.texts(css(".chapter-progress")) == [
      "5 of 5 recorded",
      "5 of 5 recorded",
      "5 of 5 recorded",
      "6 of 6 recorded",
      "2 of 5 recorded",
      "0 of 4 recorded",
      "0 of 4 recorded",
    ]
    expect admin.send(Server.sample.load()) fails e and e.message == "There's a book here already."
  })
}

test "only an admin can load the sample book" with scenarios, test_tabs {
  play(() => {
    (ann, _) = invited("ann", each(:narrator, :researcher, :author, :producer))
    tab = ann.open_tab("/chapters")
    expect tab.is_visible("There's no book yet") and not tab.is_visible("Load the sample book")
    expect ann.send(Server.sample.load()) fails e and e.kind is :forbidden
  })
}

test "a chapter's lines are in page order, with each name marked" with scenarios, test_tabs {
  play(() => {
    tab = team.assemble().narrator.open_tab("/chapters")
    tab.click("Chapter 5")
    expect tab.texts(css(".script .page")) == ["p. 72", "p. 75", "p. 80", "p. 84", "p. 88"]
    expect tab.texts(css(".quotation b"))
      == ["Wymersham", "Thrupwistle Cross", "Thrupwistle Cross", "Brougha Pike", "Pen Gwaelog"]
    expect tab.texts(css(".quotation"))[0] == "I was out of Wymersham before the hens."
    expect tab.texts(css(".script .status"))
      == ["Recorded", "Recorded", "To record", "To record", "To record"]
    tab.visit("/chapters/8")
    expect tab.is_visible("The book has no chapter 8.")
  })
}
