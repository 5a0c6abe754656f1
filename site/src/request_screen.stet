// One request: what was heard, where the book says it, and what has happened to it.
import calls
import icons { Icon }
import widgets/dialog
import ../../src/requests { Summary }
import ../../src/reviews { Case }
import ../../src/revisions
import ./cost_card { CostCard }
import ./decision { Decision }
import ./parts { Quotation, Spoken }
import ./request_parts { History, LatestObjection, StatusBadge }
import ./shell { Shell }

view RequestScreen(id: Text) at "/requests/{id}" in Shell {
  live detail = await Server.requests.detail(id)
  live review = await Server.reviews.review(id)
  live summary = @detail.summary

  <title>{@summary.name}</title>
  <a class="back-link" href="/requests"><Icon name={icons.arrow_left}/>"All requests"</a>
  <div class="columns">
    <div class="wide stack">
      <LatestObjection history={@detail.history}/>
      <Heard summary={@summary} case={@review.case}/>
      if @review.case.cost is some(cost) {
        <CostCard cost={cost} is_in_force={@review.case.status is :approved}/>
      }
      if @detail.may_change { <OwnerButtons case={@review.case}/> }
      <Decision review={@review} researcher={@summary.researcher}/>
    </div>
    <aside class="stack">
      if not @detail.examples.is_empty() { <h2>"In the book"</h2> }
      for i, example in @detail.examples key i {
        <Quotation text={example.text} name={@summary.name} is_prose={example.is_prose}/>
      }
      <h2>"History"</h2>
      <History history={@detail.history}/>
    </aside>
  </div>
}

// What's drawn here comes from the case, since that's what a decision is checked against.
view Heard(summary: Summary, case: Case) {
  <article class="card stack heard">
    <div class="row">
      <h1>{case.name}</h1>
      <span class="muted">{case.kind.label}</span>
      <span class="end"><StatusBadge status={case.status}/></span>
    </div>
    <Spoken pronunciation={case.proposal.pronunciation} class="huge"/>
    <p>"Told to {summary.researcher} by " <strong>{case.proposal.source}</strong></p>
    <p class="muted">
      match case.in_force {
        none => "This name has no pronunciation in force."
        some(current) if current == case.proposal.pronunciation => "This is in force."
        some(current) => "In force now: {current.text()}"
      }
    </p>
  </article>
}

// What a researcher can do with a request of her own that's still open.
view OwnerButtons(case: Case) {
  live decision = calls.deciding_on(case.proposal)

  <div class="roadside stack owner-buttons">
    <a class="button primary" href="/requests/{case.id}/edit">
      if case.status is :returned { "Fix and send again" } else { "Edit" }
    </a>
    <button
      on.click={
        if await dialog.confirm(
          "Withdraw this request?",
          accept: "Yes, withdraw it",
          decline: "Keep it",
          is_destructive: true,
        ) {
          await Server.revisions.withdraw(case.id, @decision.seen)
        }
      }
    >
      "Withdraw"
    </button>
  </div>
}
