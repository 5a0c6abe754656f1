// The author's and the producer's part of a request's screen.
import calls
import icons { Icon }
import widgets/toasts
import ../../src/request { Reason }
import ../../src/reviews { Review }

pub view Decision(review: Review, researcher: Str) {
  live decision = calls.deciding_on(review.case)
  live is_final = review.case.status is :with_producer
  var is_returning = false

  if review.obstacle is some(obstacle) { <p class="alert warning">{obstacle}</p> }
  if review.may_return {
    <section class="card stack decision">
      if @is_returning {
        <form
          on.submit={
            await Server.reviews.send_back(@decision.seen, form)
            toasts.show("Returned to {researcher}.")
            @is_returning = false
          }
        >
          <ReturnFields is_final={@is_final}/>
          <footer>
            <button type="button" on.click={@is_returning = false}>"Cancel"</button>
            <button class="primary">"Return to {researcher}"</button>
          </footer>
        </form>
      } else {
        if @is_final {
          <h2>"Put it in force?"</h2>
          <p>"The author has approved it. Your approval updates the narrator's list."</p>
        } else {
          <h2>"Is that how it's said?"</h2>
          <p>"If you approve it, it goes on to the producer."</p>
        }
        <div class="row">
          if review.may_approve {
            <button class="primary" on.click={await Server.reviews.approve(@decision.seen)}>
              <Icon name={icons.check}/>
              if @is_final { "Give final approval" } else { "Approve" }
            </button>
          }
          <button on.click={@is_returning = true}><Icon name={icons.undo_2}/>"Return it"</button>
        </div>
      }
    </section>
  }
}

view ReturnFields(is_final: Bool) {
  <fieldset>
    <legend><h2>"Why is it going back?"</h2></legend>
    // The author isn't shown the retakes, so they aren't offered them as a reason.
    for reason in Reason.all if is_final or reason is not :too_costly {
      <label><input type="radio" name="reason" value={reason.name} required/>{reason.label}</label>
    }
  </fieldset>
  <div>
    <label>
      "Note"
      <textarea name="note" rows="2"></textarea>
      <small>"It will be read on a phone, so keep it short."</small>
    </label>
  </div>
}
