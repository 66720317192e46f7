// Asking for a partner, and waiting for one.
import widgets/relative_time { RelativeTime }
import widgets/toasts
import ../../share/turns { Wish }
import ../../src/cameras { OwnCamera }
import ../../src/queue { OwnRequest }

// These outlast the form, since someone may have to leave it to add an address. Signing out loads
// the page afresh. A camera is ticked unless it's listed here, so a new one is.
var chosen_wish = Wish.either
var unticked_ids = Set<Text>()

fn forget_choices() {
  @chosen_wish = :either
  @unticked_ids = Set()
}

// The answer may come after they've moved to another page.
action ask(wish: Wish, camera_ids: List<Text>) {
  skip if running

  roll_id = await Server.queue.ask(wish, camera_ids)
  forget_choices()
  if roll_id is not none { toasts.show("We've found you a partner.", kind: :success) }
}

pub view QueuePanel(request: OwnRequest?, kit: List<OwnCamera>) {
  <aside class="card stack">
    if request is some(waiting) {
      <Waiting request={waiting}/>
    } else if kit.is_empty() {
      <h2>"Start with a camera"</h2>
      <p>
        "Tell us what you shoot with, so that we can find someone whose camera takes the same film."
      </p>
      <a class="button primary" href="/kit">"List a camera"</a>
    } else {
      <AskForm kit={kit}/>
    }
  </aside>
}

view AskForm(kit: List<OwnCamera>) {
  // allow(unchecked-edit): this makes a new request, and replaces nothing.
  <form on.submit={ask(form)}>
    <h2>"Start a swap"</h2>
    <fieldset name="wish" class="choices">
      <legend>"Which turn would you like?"</legend>
      for wish in Wish.all {
        <label>
          <input
            type="radio"
            name="wish"
            value={wish.name}
            checked={wish == @chosen_wish}
            on.change={@chosen_wish = wish}
            aria-label={wish.label}
          />
          <span>{wish.label}<small>{wish.hint}</small></span>
        </label>
      }
    </fieldset>
    <fieldset name="camera_ids" class="choices">
      <legend>"Which cameras could you use?"</legend>
      for own in kit {
        <label>
          <input
            type="checkbox"
            name="camera_ids"
            value={own.id}
            checked={not @unticked_ids.has(own.id)}
            on.change={
              if checked { @unticked_ids.swap_remove(own.id) } else { @unticked_ids.add(own.id) }
            }
            aria-label={own.camera.name}
          />
          <span>{own.camera.name}<small>{own.camera.film_text()}</small></span>
        </label>
      }
    </fieldset>
    <button class="primary">"Find me a partner"</button>
  </form>
}

view Waiting(request: OwnRequest) {
  // They may have asked on another device.
  task forget { forget_choices() }

  <h2>"You're in the queue"</h2>
  <p>
    "You asked "
    <RelativeTime at={request.since} is_past={true}/>
    ". We'll pair you with the next person who fits and hasn't shared a roll with you, and email you when we do."
  </p>
  <ul class="list">
    <li><div>{request.wish.label}</div></li>
    for i, camera in request.cameras key i {
      <li><div>{camera.name}<small>{camera.film_text()}</small></div></li>
    }
  </ul>
  <button on.click={await Server.queue.leave()}>"Leave the queue"</button>
}
