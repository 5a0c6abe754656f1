// The requests that someone may see.
import icons { Icon }
import widgets/relative_time { RelativeTime }
import ../../src/requests { Summary }
import ./parts { Spoken }
import ./request_parts { StatusBadge }
import ./shell { Shell }

view RequestsScreen() at "/requests" in Shell {
  live all = await Server.requests.list()
  live yours = @all.filter(it => it.is_your_turn).reversed()  // The longest wait comes first.
  live open = @all.filter(it => not it.is_your_turn and it.status is not :approved | :withdrawn)
  live finished = @all.filter(it => it.status is :approved | :withdrawn)

  <title>"Requests"</title>
  <h1>"Requests"</h1>
  if @all.is_empty() {
    <p class="empty"><Icon name={icons.inbox}/>"Nothing has been sent from the road yet."</p>
  } else if @yours.is_empty() {
    <p class="muted">"Nothing is waiting for you."</p>
  }
  <RequestList heading="Waiting for you" requests={@yours} class="requests-yours"/>
  <RequestList heading="With someone else" requests={@open} class="requests-open"/>
  <RequestList heading="Finished" requests={@finished} class="requests-finished"/>
}

view RequestList(heading: Str, requests: [Summary], ...ul) {
  if not requests.is_empty() {
    <h2>{heading}</h2>
    <ul class="tiles" ...>
      for request in requests { <RequestRow request={request}/> }
    </ul>
  }
}

view RequestRow(request: Summary) {
  <li>
    <a class="tile request-row" href="/requests/{request.id}" aria-label={request.name}>
      <span class="grow">
        <strong class="place-name">{request.name}</strong>
        <small class="muted">
          "{request.researcher}, " <RelativeTime at={request.updated} is_past={true}/>
        </small>
      </span>
      <Spoken pronunciation={request.proposal.pronunciation} class="grow"/>
      <span class="request-status"><StatusBadge status={request.status}/></span>
    </a>
  </li>
}
