import test_tabs { css }
import server/scenarios { anonymous, wait }
import ./main { play }
import ./helpers/accounts { invited }
import ./helpers/team

with scenarios

test "the author sees each request, and what was heard" with test_tabs {
  play(() => {
    crew = team.assemble()
    tab = crew.author.open_tab("/")
    expect tab.is_visible("Nothing has been sent from the road yet.")
    _ = crew.ask("Cholverley", "CHOW-lee")
    wait(1m)
    _ = crew.ask("Keigh Fell", "keeth-FEL")
    wait(15s)
    expect tab.texts(css(".request-row .spoken")) == ["CHOW-lee", "keeth-FEL"]

    tab.click("Cholverley")
    expect tab.is_visible("Told to Rhona by Tom at the ford") and tab.is_visible("With the author")
    expect tab.is_visible("This name has no pronunciation in force.")
    expect tab.texts(css(".quotation")) == [
      "I limped into Cholverley just as the shop was turning its sign.",
      "Everyone in Cholverley had a dead uncle with feet my size.",
    ]
    expect tab.texts(css(".history p")) == ["Rhona sent CHOW-lee, told by Tom at the ford"]
  })
}

test "a request is hidden from the narrator, another researcher and strangers" {
  play(() => {
    (crew, (bo, _), (newcomer, _)) = (team.assemble(), invited("Bo", :researcher), invited("Cy"))
    looking = Server.requests.detail(crew.ask("Cholverley", "CHOW-lee"))
    expect bo.send(Server.requests.list()).is_empty()
    expect bo.send(looking) fails e and e.kind is :not_found
    for outsider in [crew.narrator, newcomer] {
      expect outsider.send(Server.requests.list()) fails e and e.kind is :forbidden
      expect outsider.send(looking) fails e and e.kind is :forbidden
    }

    expect anonymous().send(looking) fails e and e.kind is :signed_out
  })
}
