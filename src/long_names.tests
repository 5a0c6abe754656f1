// Place names can be long and have no spaces, and a phone is narrow.
import test_tabs { css }
import server/scenarios
import ./main { play }
import ./manuscript
import ./team

with scenarios, test_tabs

test "a long name fits on its request's screen" {
  play(() => {
    crew = team.assemble()
    crew.producer.send(Server.manuscript.add_place("Muckanaghederdauhaulia", :village))
    tab = crew.researcher.open_tab("/requests/{crew.ask("Muckanaghederdauhaulia", "MUCK-an-ah")}")
    tab.resize(360, 700)
    expect not tab.overflows_horizontally(css("html"))
  })
}
