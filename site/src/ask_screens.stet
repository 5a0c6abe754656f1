// Making a request at the roadside. These screens have no links round them to hit by mistake.
import drafts
import editing { Draft }
import icons { Icon }
import notices { Notices }
import router
import ../../src/roadside { Answers }
import ./layout { Layout }
import ./questions { Question, Step }
import ./unsent

pub view Roadside(children: view()) in Layout {
  <main class="sunlight light roadside" class.in-doubt={unsent.is_in_doubt}>
    // Left to itself, a warning about a lost signal would cover the buttons.
    <Notices status class="signal-notice"/>
    children()
  </main>
}

view AskScreen(place_id: Text, step: Step = :sounds) at "/ask/{place_id}" in Roadside {
  live prompt = await Server.roadside.prompt(place_id)
  var draft = Draft<Answers>.blank()
  live shown = questions.reachable(step, @draft)

  <title>{@prompt.choice.name}</title>
  <form
    class="interview"
    edits={edit @draft}
    key={place_id}
    on.submit={
      if @shown.next() is some(next) { return questions.go_to(next) }
      _ = await Server.roadside.submit(place_id, form)
      router.replace("/sent")
    }
  >
    <Question step={@shown} prompt={@prompt} draft={edit @draft}>
      if @shown is :sounds and @prompt.choice.standing is :pending(_) | :pending_for_another {
        <p class="notice">"A request for this name is already waiting for approval."</p>
      }
    </Question>
    <drafts.Autosave name="answers"/>
  </form>
}

view SentScreen() at "/sent" in Roadside {
  <title>"Sent"</title>
  <div class="interview">
    <Icon name={icons.circle_check} class="sent-mark"/>
    <h1>"Sent to the author"</h1>
    <p>"The producer sees it next. The narrator gets it once they've both approved it."</p>
    <footer><a class="button primary" href="/ask">"Next name"</a></footer>
  </div>
}
