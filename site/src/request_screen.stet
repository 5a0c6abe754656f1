// One request: what was heard, where the book says it, and what has happened to it.
import icons { Icon }
import ../../src/requests { Detail }
import ./parts { Quotation, Spoken }
import ./request_parts { History, StatusBadge }
import ./shell { Shell }

view RequestScreen(id: Text) at "/requests/{id}" in Shell {
  live detail = await Server.requests.detail(id)
  live summary = @detail.summary

  <title>{@summary.name}</title>
  <a class="back-link" href="/requests"><Icon name={icons.arrow_left}/>"All requests"</a>
  <div class="columns">
    <div class="wide stack">
      <Heard detail={@detail}/>
    </div>
    <aside class="stack">
      if not @detail.examples.is_empty() { <h2>"In the book"</h2> }
      for i, example in @detail.examples key i { <Quotation text={example} name={@summary.name}/> }
      <h2>"History"</h2>
      <History history={@detail.history}/>
    </aside>
  </div>
}

view Heard(detail: Detail) {
  live summary = detail.summary

  <article class="card stack heard">
    <div class="row">
      <h1>{@summary.name}</h1>
      <span class="muted">{@summary.kind.label}</span>
      <span class="end"><StatusBadge status={@summary.status}/></span>
    </div>
    <Spoken pronunciation={@summary.proposal.pronunciation} class="huge"/>
    <p>"Told to {@summary.researcher} by " <strong>{@summary.proposal.source}</strong></p>
    <p class="in-force muted">
      match detail.in_force {
        none => "This name has no pronunciation in force."
        some(current) if current == @summary.proposal.pronunciation => "This is in force."
        some(current) => "In force now: {current.text()}"
      }
    </p>
  </article>
}
