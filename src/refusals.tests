// On a small phone, whatever stops a press has to be in sight, with no scrolling.
import calls { Seen }
import test_tabs { BrowserTab, css }
import server/scenarios
import ./main { play }
import ./people { invited }
import ./reviews
import ./roadside { answer }
import ./team { Team, case_seen_by }

with scenarios, test_tabs

const longest_note =
  "Could you ask someone older, perhaps at the chapel? ".repeat(10).first_chars(500).text()

fn return_with_longest_note(crew: Team, id: Str) {
  seen = Seen.of(case_seen_by(crew.author, id))
  crew.author.send(Server.reviews.send_back(seen, :second_opinion, longest_note))
}

// Whether all of it is in a window of 360 by 640, and clear of any buttons that stay in place.
fn is_in_sight(tab: BrowserTab, message: Str) -> Bool {
  box = tab.bounding_box(css("[role=alert], [role=status]", text: message))
  0.0 <= box.x
    and box.x + box.width <= 360.0
    and 0.0 <= box.y
    and box.y + box.height <= 640.0
    and not tab.bounding_boxes(css("footer > button")).any(it => it.overlaps(box))
}

test "a refused Send says why, even under the longest note" {
  play(() => {
    crew = team.assemble()
    id = crew.ask("Quernhowe", "KWER-noo")
    return_with_longest_note(crew, id)
    phone = crew.researcher.open_tab("/requests/{id}")
    phone.resize(360, 640)
    phone.click("Fix and send again")
    answer(phone, "kwor nuh", "kwor", "Ann at the farm")
    _ = invited("Bo", :researcher).0
      .send(Server.roadside.submit(crew.place_id("Quernhowe"), team.answers("KERN-how")))
    phone.click("Send")
    expect is_in_sight(phone, "A request for Quernhowe is already waiting for approval.")
    expect phone.texts(css(".huge, .huge + p")) == ["KWOR-nuh", "Told by Ann at the farm"]
  })
}
