// On a small phone, whatever stops a press has to be in sight, with no scrolling.
import calls { Seen }
import test_tabs { BrowserTab, css }
import server/scenarios { wait }
import ./main { play }
import ./manuscript
import ./reviews
import ./revisions
import ./roadside
import ./helpers/accounts { invited }
import ./helpers/phone { give_answers }
import ./helpers/presses { Press }
import ./helpers/team { Team, case_seen_by, request_edit }

with scenarios, test_tabs

const longest_note =
  "Could you ask someone older, perhaps at the chapel? ".repeat(10).first_chars(500).text()

fn return_with_longest_note(crew: Team, id: Str) {
  seen = Seen.of(case_seen_by(crew.author, id))
  crew.author.send(Server.reviews.send_back(seen, :second_opinion, longest_note))
}

// All of the message has to be in the window, with nothing over it.
fn expect_in_sight(tab: BrowserTab, message: Str) {
  target = css(":is([role=alert], [role=status]):not(:has([role]))", showing: message)
  box = tab.bounding_box(target)
  expect 0.0 <= box.x and box.x + box.width <= 360.0
  expect 0.0 <= box.y and box.y + box.height <= 640.0

  // This fails if something else is there. A test's pointer would scroll to get at it.
  for y in [1.0, box.height / 2.0, box.height - 1.0] { tab.point_at(target, box.width / 2.0, y) }
  expect tab.bounding_box(target) == box
}

test "a refused Send says why, even under the longest note" {
  play(() => {
    crew = team.assemble()
    id = crew.ask("Quernhowe", "KWER-noo")
    return_with_longest_note(crew, id)
    phone = crew.researcher.open_tab("/requests/{id}")
    phone.resize(360, 640)
    phone.click("Fix and send again")
    give_answers(phone, "kwor nuh", "kwor", "Ann at the farm")
    _ = invited("Bo", :researcher).0
      .send(Server.roadside.submit(crew.place_id("Quernhowe"), team.answers("KERN-how")))
    phone.click("Send")
    expect_in_sight(phone, "A request for Quernhowe is already waiting for approval.")
    expect phone.texts(css(".huge, .huge + p")) == ["KWOR-nuh", "Told by Ann at the farm"]
  })
}

// ## Whatever stops a Send

table Obstacle     | reason: Str {
  other_request    | "is already waiting for approval."
  in_force         | "is already said that way"
  news             | "There's news of this request."
  edited_elsewhere | "You've edited this request elsewhere"
  slow_signal      | "Waiting for the server."
  no_signal        | "The server can't be reached."
  no_reply         | "This may or may not have been saved."
}

fn put_in_the_way(crew: Team, phone: BrowserTab, obstacle: Obstacle, name: Str, id: Str) {
  match obstacle {
    :other_request => _ = crew.ask(name, "KERN-how")
    :in_force => crew.settle(name, "KWOR-nuh")
    :news => return_with_longest_note(crew, id)
    :edited_elsewhere => {
      response = crew.researcher.send(Server.revisions.begin(id)).response
      crew.researcher.send(request_edit(id, "KERN-how", response))
    }
    :slow_signal | :no_signal => phone.set_network(:offline)
    :no_reply => phone.set_network(:lost_reply(1_000))
  }
}

test "whatever stops a Send is in sight, on the longest screen and wherever she's scrolled" {
  set_time_limit(5m)
  play(() => {
    (crew, name) = (team.assemble(), "W".repeat(60))
    crew.producer.send(Server.manuscript.add_place(name, :village))
    (obstacle, is_edit) = (each(Obstacle.all), each(true, false))
    if not is_edit and obstacle is :news | :edited_elsewhere { return }
    id = crew.ask(name, "HLAN-vire")
    if obstacle is not :news { return_with_longest_note(crew, id) }
    phone = crew.researcher.open_tab(
      if is_edit { "/requests/{id}/edit" } else { "/ask/{crew.place_id(name)}" }
    )
    phone.resize(360, 640)
    give_answers(phone, "kwor nuh", "kwor", longest_note.first_chars(200))
    put_in_the_way(crew, phone, obstacle, name, id)
    phone.scroll_by("Send", 0.0, each(-5_000.0, 5_000.0))
    phone.click("Send")
    wait(if obstacle is :slow_signal { 6s } else { 1m })
    expect_in_sight(phone, obstacle.reason)
  })
}

test "a refusal that closes her questions is in sight" {
  play(() => {
    crew = team.assemble()
    id = crew.ask("Quernhowe", "KWER-noo")
    return_with_longest_note(crew, id)
    phone = crew.researcher.open_tab("/requests/{id}/edit?step=confirm")
    phone.resize(360, 640)
    phone.scroll_by("Send", 0.0, 5_000.0)
    crew.researcher.send(
      Server.revisions.withdraw(id, Seen.of(case_seen_by(crew.author, id).proposal))
    )
    phone.click("Send")
    expect_in_sight(phone, "This request has been withdrawn.")
  })
}

// ## Every other press

test "a press that fails for lack of a signal says so in sight, on every screen" {
  set_time_limit(10m)
  play(() => {
    (tab, button) = presses.ready(team.assemble(), each(Press.all))
    tab.set_network(:offline)
    tab.click(button)
    wait(1m)
    expect_in_sight(tab, "The server can't be reached.")
  })
}
