// Sets the workshop's scene as a challenge, or says what's in the way.
import browser
import router
import widgets/dialog
import ../rules/challenge { Refusal }
import ../rules/code { code_of }
import ../rules/light { in_km }
import ../rules/offer { Objection, objection_to }
import ../workshop

table explanation(why: Refusal) -> Str {
  :out_of_sight   => "From 2 m, the landmark can't be seen at all."
  :footing_shows  => "Its footing shows from 2 m: fewer than two others resemble it there."
  :no_fair_lineup => "There's no fair lineup, in which five decoys pass for it from 2 m and other looks give them away."
}

pub view Sharing(on.close) {
  live objection = objection_to(workshop.design)
  truth = workshop.design.truth

  <dialog.Dialog class="sharing" aria-labelledby="sharing-title" on.close={on.close()}>
    <h2 id="sharing-title">
      if @objection is none { "Your challenge is ready" } else { "This can't be a challenge yet" }
    </h2>
    <p class="muted">"{truth.landmark.description()}, at {in_km(truth.distance)}"</p>
    if @objection is some(found) {
      <Advice objection={found}/>
    } else {
      <Link on.leave={on.close()}/>
    }
    <button on.click={on.close()}>"Back to the workshop"</button>
  </dialog.Dialog>
}

view Advice(objection: Objection) {
  <p class="reason">{explanation(objection.why)}</p>
  if objection.offer is some(height) {
    <p>"The nearest height that would do is {height} m."</p>
    <button class="primary" on.click={workshop.redesign(workshop.design.with_height(height))}>
      "Make it {height} m tall"
    </button>
  } else {
    <p>"No other height would do. Try changing the air or the distance."</p>
  }
}

view Link(on.leave) {
  var status = ""
  live code = code_of(workshop.design).text
  live link = "{window.origin}{router.url.cut('?').0}?challenge={@code}"

  action copy_link() {
    skip if running

    is_copied = await Clipboard.write(@link)
    @status = if is_copied {
      "Copied."
    } else {
      "This browser wouldn't copy it, so copy it by hand."
    }
  }

  <p>
    "Send this link to a friend. Don't send the workshop's own address, which shows the answer."
  </p>
  <input aria-label="The challenge's link" readonly value={@link}/>
  <div class="row">
    <button class="primary" autofocus on.click={copy_link()}>"Copy the link"</button>
    // A dialog that outlasted the link would scroll the new page down to where its opener was.
    <a class="button" href="?challenge={@code}" on.click={on.leave()}>"Try it"</a>
    <span role="status">{@status}</span>
  </div>
}
