// The questions that a researcher answers about a name, one to a screen.
import editing { Draft }
import icons { Icon }
import notices { Notices }
import router
import ../../share/pronunciation
import ../../src/roadside { Answers, Prompt }
import ./parts { Spoken }
import ./unsent { KeptNotice }

pub table Step | question: Str {
  sounds       | "How does it sound?"
  stress       | "Tap the stressed syllable"
  source       | "Who told you?"
  confirm      | "Is this right?"
}

pub fn Step.next(self) -> Step? { Step.all.get(Int(self) + 1) }
fn Step.previous(self) -> Step? { Step.all.get(Int(self) - 1) }

// The step is in the address, so that a phone's Back goes back one question.
pub fn go_to(step: Step) { router.push("?step={step.name}") }

fn is_answered(step: Step, draft: Draft<Answers>) -> Bool {
  match step {
    :sounds => pronunciation.problem_with(draft.sounds.text()) is none
    :stress => heard(draft) is not none
    :source => draft.source.value() is not none
    :confirm => true
  }
}

fn heard(draft: Draft<Answers>) -> pronunciation.Pronunciation? {
  pronunciation.heard(draft.sounds.text(), try draft.stress.value())
}

// An address can't skip a question that has no answer yet.
pub fn reachable(wanted: Step, draft: Draft<Answers>) -> Step {
  Step.all.first_where(step => step == wanted or not is_answered(step, draft)) else wanted
}

// If the address is ahead of the answers, the next question would appear as she began this one.
fn stay_at(step: Step) {
  if (router.query("step") else "sounds") != step.name { router.replace("?step={step.name}") }
}

// Goes inside a form, whose submit moves to the next step, or sends the answers after the last.
pub view Question(step: Step, prompt: Prompt, edit draft: Draft<Answers>, children: view()) {
  <header>
    <p class="place-name">{prompt.choice.name}</p>
    <p>"{Int(step) + 1} of {Step.all.size}"</p>
    <progress aria-hidden="true" value={Int(step) + 1} max={Step.all.size}></progress>
  </header>
  children()
  <h1 id="question">{step.question}</h1>
  <div class="stack" role="presentation" on.input={stay_at(step)} on.click={stay_at(step)}>
    match step {
      :sounds => <SoundsField draft={edit @draft}/>
      :stress => <StressPicker draft={edit @draft}/>
      :source => <SourceField draft={edit @draft} recent={prompt.recent_sources}/>
      :confirm => <ReadBack draft={@draft}/>
    }
  </div>
  if step is :sounds and prompt.choice.in_force is some(in_force) {
    <p>"Approved already as " <Spoken pronunciation={in_force}/></p>
  }

  // This stays in the window, so whatever stops a Send is in sight, however long the screen is.
  <footer>
    if step is :confirm { <Notices status class="signal-notice"/> }
    <KeptNotice/>
    <Notices class="notice refusal"/>
    <button
      type="button"
      on.click={if step.previous() is some(earlier) { go_to(earlier) } else { router.push("/ask") }}
    >
      "Back"
    </button>
    // Each step has a button of its own, so that the page drops the second half of a double tap.
    <button key={step} class="primary" disabled={not is_answered(step, @draft)}>
      if step is :confirm { "Send" } else { "Next" }
      <Icon name={icons.arrow_right}/>
    </button>
  </footer>
}

view SoundsField(edit draft: Draft<Answers>) {
  live typed = Text(@draft.sounds.text())
  live problem = if @typed.is_blank() { none } else { pronunciation.problem_with(@typed) }

  // The stress was on one of the old syllables, so she's asked for it again.
  <input
    aria-labelledby="question"
    aria-describedby="hint"
    value={edit @draft.sounds}
    on.input={editing.enter(edit @draft.stress, "")}
    autofocus
    autocomplete="off"
    autocapitalize="none"
    autocorrect="off"
    spellcheck="false"
    enterkeyhint="next"
  />
  <p id="hint" role="status" class.problem={@problem is not none}>
    {@problem else "Put a space between syllables. Leicester would be “les ter”."}
  </p>
}

view StressPicker(edit draft: Draft<Answers>) {
  <div class="syllables" role="group" aria-labelledby="question">
    for position, syllable in pronunciation.syllables_of(@draft.sounds.text()) key position {
      <button
        type="button"
        aria-pressed={@draft.stress.value() == position}
        on.click={@draft.stress.set(position)}
      >
        {syllable}
      </button>
    }
  </div>
}

view SourceField(edit draft: Draft<Answers>, recent: [Text]) {
  <input
    aria-labelledby="question"
    aria-describedby="hint"
    value={edit @draft.source}
    maxlength="200"
    autofocus={recent.is_empty()}
    autocomplete="off"
    enterkeyhint="next"
  />
  if recent.is_empty() {
    <p id="hint">"A name or a few words, such as “Farmer at the ford”."</p>
  } else {
    <p id="hint">"Or tap someone you've asked before."</p>
  }
  for source in recent {
    <button
      type="button"
      aria-pressed={@draft.source.text() == source}
      on.click={editing.enter(edit @draft.source, source)}
    >
      {source}
    </button>
  }
}

view ReadBack(draft: Draft<Answers>) {
  if heard(draft) is some(whole) { <Spoken pronunciation={whole} class="huge"/> }
  <p>"Told by " <strong>{draft.source.text()}</strong></p>
  <p>"Say it back to them before you send it to the author."</p>
}
